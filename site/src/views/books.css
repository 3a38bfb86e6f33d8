.books { margin-bottom: 0.7rem; font-size: 0.72rem }
.caption { display: flex; justify-content: space-between; color: var(--muted-foreground) }
.caption b { color: var(--foreground) }

.strip { display: flex; gap: 1px; margin: 0.1rem 0 0.35rem }

.strip span {
  flex: 1;
  min-width: 0;
  max-width: 1.5rem;
  height: 18px;
  border-radius: 2px;
  font-size: 10px;
  line-height: 18px;
  text-align: center;
}

.crowded { gap: 0 }
.crowded span { border-radius: 0; font-size: 0 }

.skipped { box-shadow: inset 0 -1px var(--rule); color: var(--muted-foreground) }
.transcribed { background: var(--rule) }
.to_recheck { background: light-dark(#f3c56b, #7a5516) }
.current { background: var(--gap-ink); color: var(--paper) }

/* One page has to stand out, even among hundreds. */
.strip .current.alone { min-width: 4px }

.searched_twice {
  background: repeating-linear-gradient(135deg, light-dark(#b9c7b0, #44523d) 0 2px, var(--paper) 2px 4px);
}

.shades { display: flex; flex-wrap: wrap; gap: 0 0.6rem; color: var(--muted-foreground) }

.shades i {
  display: inline-block;
  width: 0.7rem;
  height: 0.7rem;
  margin-right: 0.2rem;
  border-radius: 2px;
  vertical-align: -1px;
}
