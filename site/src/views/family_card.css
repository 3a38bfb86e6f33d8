.family {
  display: block;
  padding: 0.45rem 0.7rem 0.3rem;
  border: 1px solid var(--rule);
  border-radius: var(--radius);
  background: var(--paper);
}

.title { display: flex; align-items: baseline; justify-content: space-between; gap: 0.5rem }
h3 { font: 700 1rem var(--font-heading); overflow-wrap: anywhere }
small { color: var(--muted-foreground); white-space: nowrap }

svg { display: block; overflow: visible }
text { font-size: 11px; text-anchor: middle }

.axis { stroke: var(--input) }
.tick { stroke: var(--rule) }
.year { fill: var(--muted-foreground); font-size: 10px }
.life { stroke: var(--input); stroke-dasharray: 1 3; stroke-linecap: round }

.band rect { fill: var(--gap-wash); stroke: var(--gap-ink); stroke-dasharray: 3 2 }
.band text { fill: var(--gap-ink); font-size: 10px; font-weight: 700 }
.band.exhausted { --gap-wash: var(--desk); --gap-ink: var(--muted-foreground) }

.shape { fill: var(--kind); stroke: var(--kind); stroke-width: 1.6 }
.halo { fill: none; stroke: var(--primary-text); stroke-width: 1.5 }
.dot text { fill: var(--foreground); stroke: var(--paper); stroke-width: 3; paint-order: stroke }
.unconfirmed .shape { fill: var(--paper) }
.unconfirmed .cross { opacity: 0.45 }
.unconfirmed text { fill: var(--muted-foreground); font-style: italic }
.at-edge { text-anchor: end; translate: 1rem }
