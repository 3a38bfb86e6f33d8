.halves { display: flex; flex-wrap: wrap; gap: 1rem 2.5rem; outline: 0; scroll-margin: 2rem }
.halves > div { flex: 3 1 22rem; min-width: 0 }
.halves > .keys { flex: 1 1 19rem }
h2 { margin-bottom: 0.5rem }

.examples { display: block; margin: 0 }
dt { color: var(--primary-text); font: 700 0.85rem var(--font-typed) }
dd { margin: 0.1rem 0 0.65rem; font-size: 0.85rem }
.rules { margin: 0; padding-left: 1.1rem; font-size: 0.85rem }

.keys :global(dl) { gap: 0.25rem 1rem; margin: 0 0 0.8rem; font-size: 0.85rem }
