.controls { display: flex; flex-wrap: wrap; align-items: center; gap: 0.5rem }
.play { min-width: 6.2rem }
input[type=range] { flex: 1 1 9rem; width: auto; margin-inline: 0.5rem }
.position { min-width: 6rem; color: var(--muted-foreground); font-variant-numeric: tabular-nums }

@media print { .controls { display: none } }
