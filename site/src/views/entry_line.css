.entry {
  display: grid;
  grid-template-columns: minmax(0, 1fr);
  flex: none;
  gap: 0.4rem;
  max-width: none;
  padding: 0.6rem 0.8rem;
  border-top: 2px solid var(--primary);
  background: var(--paper);
}

ul { display: flex; flex-wrap: wrap; margin: 0; padding: 0; list-style: none }
li { margin: 0 }

.above, .away {
  display: flex;
  flex-wrap: wrap;
  align-items: center;
  justify-content: space-between;
  gap: 0.3rem;
}

.away { padding: 0.2rem 0.5rem; border-radius: var(--radius); background: var(--gap-wash); font-size: 0.85rem }

.position { gap: 0.25rem; font-size: 0.8rem }
.position li { padding: 0.1rem 0.5rem; border-radius: 1rem; background: var(--desk) }
.position .missing { background: var(--gap-wash); color: var(--gap-ink) }
.position .register { background: var(--kind); color: var(--paper); font-weight: 600 }
.notice { color: var(--muted-foreground); font-size: 0.8rem }

input { width: 100%; height: 2.6rem; font: 1rem var(--font-typed) }

/* There's always room for two lines, so the field doesn't move while someone types. */
#reading { min-height: 2.5em; font: italic 1rem/1.25 var(--font-heading); overflow-wrap: anywhere }
#reading.caution { color: var(--gap-ink) }

.signs { gap: 0.2rem 0.7rem; color: var(--muted-foreground); font-size: 0.75rem }
.signs kbd { color: var(--foreground); font-family: var(--font-typed) }

.below {
  display: flex;
  flex-wrap: wrap;
  align-items: center;
  gap: 0.3rem;
  min-height: 1.8rem;
  font-size: 0.8rem;
}

.below > b { margin-right: auto }
.correcting input { background: var(--gap-wash) }
