.editor {
  --code-min-height: 19rem;
  --code-max-height: 19rem;
  display: grid;
  grid-template-columns: var(--main-and-side);
  gap: 0.8rem 2rem;
  margin-top: 1.2rem;
  padding-top: 1.2rem;
  border-top: 4px double var(--ruling);
}

header { grid-column: 1 / -1 }
.problems { max-height: 9rem; overflow-y: auto }
.problems p { margin: 0.4rem 0 0; color: var(--destructive); overflow-wrap: anywhere }

.guide dl { display: grid; grid-template-columns: auto 1fr; gap: 0.3rem 1rem; align-items: baseline; margin: 0 0 0.8rem }
.guide dt { color: var(--foreground); font: 600 0.88rem var(--font-code); white-space: nowrap }
.guide dd { margin: 0 }

@media (max-width: 56rem) { .editor { grid-template-columns: minmax(0, 1fr) } }
@media print { .editor { display: none } }
