/* If there's no room for all three, the button goes under the heading and its count. */
header.counted { flex-wrap: wrap; gap: 0 0.5rem; height: auto; min-height: 2.6rem }
.next { margin-inline: auto -0.3rem; padding-inline: 0.3rem }

.choices { display: flex; flex: none; justify-content: space-between; margin-top: -0.4rem; padding: 0 0.5rem }
.choices :global(button) { padding-inline: 0.3rem }

.narrowed {
  flex: none;
  max-height: 15dvh;
  margin-bottom: 0.2rem;
  padding: 0.15rem 0.8rem;
  overflow-y: auto;
  overflow-wrap: anywhere;
  background: var(--gap-wash);
  font-size: 0.75rem;
  line-height: 1.25;
}

/* There's room for ten gaps on a laptop, and the strips and the list of pages give way to it. */
.scroller.by_page { flex: 1 0 min(25rem, 53dvh); scrollbar-width: thin }
