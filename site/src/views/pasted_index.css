.pasted { --gap: 0.6rem; min-width: 0 }
textarea { field-sizing: fixed; width: 100%; height: 8.4rem; max-height: none; font: 0.85rem / 1.5 var(--font-code); white-space: pre }
.preview { overflow-wrap: anywhere }

@media print { .pasted { display: none } }
