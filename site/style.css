@import "stet/look";

@palette { color: #8c2f1f; gray: warm }

:root {
  --spacing: 3.5px;
  --radius: 6px;
  --font-size: 14px;
  --font-heading: "Iowan Old Style", "Palatino Linotype", Palatino, Georgia, "Liberation Serif", serif;
  --font-typed: ui-monospace, "SF Mono", Menlo, Consolas, "Liberation Mono", monospace;

  --paper: light-dark(#fffdf7, #1b1916);
  --desk: light-dark(#f5efe2, #141210);
  --rule: light-dark(#e2d8c3, #38332b);
  --baptism: light-dark(#1f5f8b, #82b9e0);
  --marriage: light-dark(#7b3f8c, #d0a1dd);
  --burial: light-dark(#47423a, #c9c2b4);
  --gap-ink: light-dark(#8a4b00, #f0b45a);
  --gap-wash: light-dark(#fbe3b0, #4a3511);
}

body { background: var(--desk) }
h1, h2, h3, p { margin: 0 }

.desk button:not(.primary, .ghost, .plain, .icon) {
  border: 1px solid var(--rule);
  background: var(--paper);
}

.kind-baptism { --kind: var(--baptism) }
.kind-marriage { --kind: var(--marriage) }
.kind-burial { --kind: var(--burial) }

/* Each of the page's three columns has a heading, and a part under it that scrolls. */
.column { display: flex; flex-direction: column; height: 100%; min-width: 0 }

.column > header {
  display: flex;
  flex: none;
  flex-wrap: nowrap;
  align-items: center;
  gap: 0.6rem;
  height: 2.6rem;
  padding: 0 0.8rem;
  white-space: nowrap;
  container-type: inline-size;
}

.column > header h2 { font: 700 1.2rem var(--font-heading) }

.column > header p {
  overflow: hidden;
  white-space: nowrap;
  text-overflow: ellipsis;
  color: var(--muted-foreground);
  font-size: 0.8rem;
}

.scroller {
  flex: 1;
  min-height: 0;
  padding: 0 0.8rem 0.8rem;
  overflow-y: auto;
  outline-offset: -2px;
}

.nothing {
  padding: 0.8rem 0;
  color: var(--muted-foreground);
  font: italic 1rem/1.35 var(--font-heading);
}

.eyebrow {
  color: var(--muted-foreground);
  font-size: 0.72rem;
  font-weight: 700;
  letter-spacing: 0.03em;
}

.spaced { padding-bottom: 0.5rem }

.log { margin-top: 0.6rem }
.log ul { margin: 0.2rem 0 0; padding: 0; list-style: none }

.log li {
  margin: 0;
  padding: 0.3rem 0;
  border-top: 1px solid var(--rule);
  font-size: 0.8rem;
  overflow-wrap: anywhere;
}

dialog { background: var(--paper) }
dialog h2 { font: 700 1.4rem var(--font-heading) }
dialog.roomy { width: min(62rem, 100vw - 1.5rem); max-width: none }
