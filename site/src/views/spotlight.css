.spotlight {
  display: grid;
  grid-template-columns: minmax(0, 1fr);
  flex: none;
  gap: 0.45rem;
  margin: 0 0.8rem 0.7rem;
  padding: 0.6rem;
  border: 1px solid var(--rule);
  border-radius: calc(var(--radius) + 4px);
  background: color-mix(in srgb, var(--rule) 45%, var(--desk));
}

.asking {
  border-color: var(--primary-text);
  background: color-mix(in srgb, var(--primary) 7%, var(--paper));
}

.asking .eyebrow { color: var(--primary-text) }
.subject { font: 1.1rem/1.3 var(--font-heading); overflow-wrap: anywhere }
.reasons, .count { color: var(--muted-foreground); font-size: 0.8rem; overflow-wrap: anywhere }
.buttons { display: flex; flex-wrap: wrap; align-items: center; gap: 0.3rem }
.buttons:empty { display: none }
.count { margin-left: auto }
.badge { float: right }
