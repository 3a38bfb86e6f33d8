.legend { margin-left: auto }
.legend b { margin-left: 0.3rem; color: var(--kind) }
.spaced { padding-bottom: 0.5rem }
