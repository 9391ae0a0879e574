.entry { font: 1.05rem var(--font-heading); overflow-wrap: anywhere; white-space: normal }
.shares { display: inline-flex; flex-wrap: wrap; gap: 0.25rem }
.others { display: inline-grid; gap: 0.25rem }
.others .shares { align-items: baseline; overflow-wrap: anywhere; white-space: normal }
.tools { margin-top: 0.5rem; padding-top: 1rem; border-top: 1px solid var(--ruling) }
.tools :global(input) { width: 17rem; max-width: 100% }

@media print { .tools { display: none } }
