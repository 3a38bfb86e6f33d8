pre {
  max-height: 58dvh;
  margin: 0.6rem 0;
  overflow: auto;
  background: var(--desk);
  font: 0.8rem/1.4 var(--font-typed);
}

footer { display: flex; flex-wrap: wrap; align-items: center; gap: 0.4rem }
footer p { margin-right: auto }
