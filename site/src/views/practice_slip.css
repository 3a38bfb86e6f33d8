.slip {
  flex: none;
  padding: 0.45rem 0.8rem;
  border-top: 1px solid var(--rule);
  background: light-dark(#f1e3bf, #2d2517);
}

.hand { color: light-dark(#4d2f12, #e8d3a4); font: italic 1.2rem/1.3 var(--font-heading) }
.how { font-size: 0.78rem }
samp { padding: 0; background: none; font: 700 0.78rem var(--font-typed) }
