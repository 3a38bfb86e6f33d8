.find { width: 11rem; margin-left: auto }
.find :global(input) { width: 100%; min-width: 0; height: 1.8rem; min-height: 0 }

.transcript {
  --row-background: var(--paper);
  flex: 1;
  margin: 0;
  padding: 0;
  min-height: 0;
  border: 0;
  border-top: 1px solid var(--rule);
  border-radius: 0;
  background: var(--paper);
}

.transcript :global(th) {
  height: auto;
  padding: 0.2rem 0.4rem;
  background: var(--paper);
  font-size: 0.7rem;
}

.transcript :global(th:first-child), .entry-row td:first-child { padding-left: 0.8rem }

.entry-row td {
  height: 22px;
  padding: 2px 0.4rem;
  border: 0;
  font-size: 0.75rem;
  line-height: 18px;
  vertical-align: top;
}

.entry-row.starts-page td { box-shadow: inset 0 1px var(--rule) }

.page, .year, .register, .serial { color: var(--muted-foreground); white-space: nowrap }
.starts-page .page { color: var(--foreground); font-weight: 700 }
.register abbr { color: var(--kind); font-weight: 600; text-decoration: none }
.serial { text-align: right }

/* The number's button covers its whole row. */
.entry-row { position: relative }
.serial button { display: inline; min-height: 0; color: inherit; font: inherit }
.serial button::after { content: ""; position: absolute; inset: 0 }

.typed {
  font: 0.78rem/18px var(--font-typed);
  letter-spacing: -0.03em;
  white-space: pre-wrap;
  overflow-wrap: anywhere;
}

.unsure { color: var(--primary-text); font-weight: 700 }

.entry-row[aria-current="true"] td { background: var(--selected) }
.entry-row[aria-current="true"] .page { box-shadow: inset 3px 0 var(--primary) }
.struck .typed { color: var(--muted-foreground); text-decoration: line-through }
.flag { margin-left: 0.5rem; color: var(--gap-ink); font-size: 0.7rem; white-space: nowrap }

.earlier {
  display: block;
  color: var(--muted-foreground);
  font-size: 0.7rem;
  white-space: pre-wrap;
}
