.desk { display: flex; flex-direction: column; height: 100dvh }
main { flex: 1; min-height: 0 }

.stacked { height: auto }
.stacked .column { height: auto; max-height: 95dvh; border-bottom: 1px solid var(--rule) }
.stacked .column:first-child { height: max(32rem, 66dvh); max-height: none }
