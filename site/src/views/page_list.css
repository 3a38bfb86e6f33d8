.overview { flex: 0 1 auto; min-height: 2.6rem; padding: 0 0.8rem; overflow-y: auto; scrollbar-width: thin }
.overview :global(.books) { margin-bottom: 0.3rem }
ul { margin: 0; padding: 0; list-style: none }
li { margin: 0 }

.stops {
  display: flex;
  flex-wrap: wrap;
  gap: 2px;
  min-height: 1.5rem;
  max-height: 25dvh;
  padding-top: 2px;
  border-top: 1px solid var(--rule);
}

.stop {
  display: block;
  padding: 0 0.2rem;
  border-radius: 3px;
  background: var(--paper);
  box-shadow: inset 0 0 0 1px var(--rule);
  font-size: 0.72rem;
  line-height: 1.2rem;
  white-space: nowrap;
}

.stop b { padding: 0 0.15rem; border-radius: 0.5rem; background: var(--gap-wash); color: var(--gap-ink) }
.stop[aria-current="true"] { background: var(--gap-ink); box-shadow: none; color: var(--paper) }

.steps { display: flex; flex: none; flex-wrap: wrap; justify-content: space-between; padding: 0 0.6rem }
.steps :global(button) { gap: 0.2rem; padding-inline: 0.15rem; font-size: 0.72rem }

/* It takes the column's whole width, so that a gap seldom needs a third line. */
.chosen-page {
  margin-inline: -0.8rem;
  padding: 0.25rem 0.4rem 0.25rem 0.6rem;
  border-block: 1px solid var(--gap-ink);
  background: color-mix(in srgb, var(--gap-wash) 45%, var(--paper));
  overflow-wrap: anywhere;
}

.title { display: flex; flex-wrap: wrap; align-items: center; gap: 0 0.4rem }
.title h3 { color: var(--gap-ink); font: 700 1.05rem var(--font-typed) }
.title :global(button) { gap: 0.2rem; height: 1.3rem; min-height: 0; padding: 0 0.15rem; font-size: 0.72rem }
.title small { margin-right: auto; color: var(--muted-foreground) }

.wanted {
  display: grid;
  grid-template-columns: minmax(0, 1fr) auto;
  gap: 0 0.3rem;
  padding: 1px 0;
  border-top: 1px solid var(--rule);
  font-size: 0.75rem;
  line-height: 0.9rem;
}

.who { grid-column: 1 / -1; font: 0.85rem/1.05rem var(--font-heading) }
.who b { font-size: 1.05rem }
.looks { color: var(--muted-foreground); font-size: 0.66rem }
.looks.once { color: var(--gap-ink); font-weight: 700 }

.marks { display: flex; flex-wrap: wrap; align-items: center; gap: 0.2rem 0.3rem; margin: 0.2rem 0 }
.marks p { margin-right: auto }
.there { margin-left: -0.3rem; padding-inline: 0.3rem }
