button { white-space: nowrap }
.keys { opacity: 0.8 }

.keys :global(kbd) {
  min-width: 0;
  padding: 0;
  border: 0;
  background: none;
  box-shadow: none;
  color: inherit;
  font: 0.7rem var(--font-typed);
}
