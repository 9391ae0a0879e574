.key { display: flex; flex-wrap: wrap; gap: 0.4rem; margin: 0 }
.key div { flex: 1 1 auto; padding: 0.35rem 0.4rem; border: 1px solid var(--ruling); border-radius: 6px; text-align: center }
dt { color: var(--muted-foreground); font: 600 0.9rem var(--font-code) }
dd { display: flex; justify-content: center; margin: 0.15rem 0 0; font: 1.05rem var(--font-heading) }
span { min-width: 1.15rem; border-radius: 3px }

.first { background: var(--first); color: var(--paper) }
.second { background: var(--second); color: var(--paper) }
.first.second { background: linear-gradient(var(--first) 50%, var(--second) 50%) }
