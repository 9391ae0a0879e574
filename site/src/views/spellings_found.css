.surnames { margin-top: 0.5rem; padding-top: 1rem; border-top: 1px solid var(--ruling) }
.surnames h3 { margin: 0 0 0.4rem }
.surnames :global(p) { margin: 0.6rem 0 0 }
.surnames ul { display: grid; grid-template-columns: repeat(auto-fill, minmax(min(16rem, 100%), 1fr)); gap: 0.5rem; margin: 0; padding: 0; list-style: none }
.surnames li { display: flex; align-items: center; gap: 0.5rem; margin: 0; padding: 0.35rem 0.6rem; border: 1px solid var(--ruling); border-radius: 6px }

.about { flex: 1; min-width: 0; overflow-wrap: anywhere }
.about strong { font: 600 1.05rem var(--font-heading) }
.surnames li button { flex: none }
.surnames .ruled-out { border-style: dashed; background: var(--desk); color: var(--muted-foreground) }
.ruled-out strong { text-decoration: line-through }
.under { display: flex; flex-wrap: wrap; align-items: baseline; gap: 0.25rem; font-size: 0.85rem }

@media print { .surnames :global(button) { display: none } }
