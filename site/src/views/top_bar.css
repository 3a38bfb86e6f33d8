.top-bar {
  display: flex;
  flex: none;
  flex-wrap: wrap;
  align-items: center;
  gap: 0.3rem 1.2rem;
  padding: 0.4rem 0.8rem;
  background: #3a1c16;
  color: #f8efdc;
  color-scheme: dark;
}

h1 {
  display: flex;
  align-items: center;
  gap: 0.4rem;
  font: 700 1.15rem var(--font-heading);
  letter-spacing: 0;
}

.tools { display: flex; margin-left: auto }
.parish { display: flex; align-items: center; gap: 0.5rem; min-width: 0 }

.name {
  max-width: 18rem;
  overflow: hidden;
  font: italic 1.05rem var(--font-heading);
  text-overflow: ellipsis;
  white-space: nowrap;
}

/* A small laptop keeps the bar to one row, so that the transcript has the height. */
@media (1010px <= width < 1340px) {
  .top-bar { column-gap: 0.5rem }
  h1 span { position: absolute; width: 1px; overflow: hidden; clip-path: inset(50%); white-space: nowrap }
}

@media (width < 600px) { .tools { margin-left: -0.6rem } }
