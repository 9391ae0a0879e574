.stepper { display: grid; grid-template-columns: minmax(0, 1fr); gap: 1rem }
.below { display: grid; grid-template-columns: var(--main-and-side); gap: 1rem 2rem }
.drawings { display: flex; flex-direction: column; justify-content: space-between; gap: 0.75rem }

@media (max-width: 56rem) { .below { display: flex; flex-direction: column-reverse } }
