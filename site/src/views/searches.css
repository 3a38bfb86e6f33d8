.heading { display: flex; align-items: center; justify-content: space-between }
.pick { display: block; color: inherit; font: inherit; text-align: start; white-space: normal }
.crossed { color: var(--muted-foreground); text-decoration: line-through }
.flag { color: var(--gap-ink) }
.whom { margin: 0.15rem 0 0.3rem; color: var(--muted-foreground) }

.fruitless li[aria-current="true"] {
  padding: 0.4rem 0.6rem;
  background: var(--paper);
  box-shadow: inset 2px 0 var(--primary);
}
