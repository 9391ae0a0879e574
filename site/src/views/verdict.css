.method { display: flex; flex-wrap: wrap; align-items: baseline; gap: 0.15rem 1rem; min-width: 0 }
.title { font: 600 1.3rem var(--font-heading) }
.verdict { color: var(--muted-foreground); font-weight: 400; overflow-wrap: anywhere }
.verdict strong { color: var(--foreground) }
.verdict strong.matched { color: var(--shared) }
.verdict :global(svg) { display: inline; margin-right: 0.25rem; vertical-align: -0.15em }

@media (max-width: 40rem) {
  .method { flex-direction: column }
  .title { font-size: 1.1rem }
  .verdict { font-size: 0.85rem }
}
