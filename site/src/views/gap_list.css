.gap-card {
  position: relative;
  display: grid;
  gap: 0.15rem;
  padding: 0.5rem 0.7rem;
  border: 1px solid var(--rule);
  border-radius: var(--radius);
  background: var(--paper);
  overflow-wrap: anywhere;
}

.gap-card[aria-current="true"] {
  border-color: var(--gap-ink);
  background: color-mix(in srgb, var(--gap-wash) 45%, var(--paper));
}

.gap-card h3 { color: var(--gap-ink); font: 700 1.05rem var(--font-typed) }
.choose { color: inherit; font: inherit }
.gap-card:not([aria-current="true"]) .choose::after { content: ""; position: absolute; inset: 0 }
.sought { font: 1rem/1.25 var(--font-heading) }
.why { color: var(--muted-foreground); font-size: 0.8rem }
.buttons { display: flex; flex-wrap: wrap; gap: 0.2rem 0.3rem; margin: 0.3rem 0 0.15rem }
.buttons p { width: 100% }
.there { margin-left: -0.3rem; padding-inline: 0.3rem }
