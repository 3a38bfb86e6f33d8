.legend { margin-left: auto }
.legend b { margin-left: 0.3rem; color: var(--kind) }
