.legend { margin-left: auto }
.legend b { margin-left: 0.3rem; color: var(--kind) }

@container (width < 27rem) { .tally { display: none } }
