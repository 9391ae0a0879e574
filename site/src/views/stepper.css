.stepper { display: grid; grid-template-columns: minmax(0, 1fr); gap: 1rem }
.below { display: grid; grid-template-columns: minmax(0, 1fr) 24rem; gap: 1rem 2rem }

@media (max-width: 56rem) { .below { display: flex; flex-direction: column-reverse } }
