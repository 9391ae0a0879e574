.net { padding: 0.7rem 0.8rem 0.3rem; border-radius: 6px; background: var(--highlight); overflow-wrap: anywhere }
.net h3 { margin: 0; font: 600 1.05rem var(--font-heading) }
.net :global(p) { margin: 0.2rem 0 0.5rem }
.net ul { max-height: 14rem; overflow-y: auto }
.net summary { flex-wrap: wrap }
