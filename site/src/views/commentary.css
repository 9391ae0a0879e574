.commentary { display: grid; align-content: start; gap: 0.7rem; min-width: 0 }
.commentary p, .commentary h3 { margin: 0 }

/* Two lines are kept for it, so that the notes below stay still from step to step. */
.standing { min-height: 2.6em; font: 1.2rem / 1.3 var(--font-heading); overflow-wrap: anywhere }

.note { display: grid; align-content: start; gap: 0.2rem; min-height: 6.6rem; padding-top: 0.5rem; border-top: 1px solid var(--ruling) }
.note h3 { color: var(--side); font: 600 1.15rem var(--font-heading); overflow-wrap: anywhere }
.applied code { margin-right: 0.5rem; padding: 0; background: none; font: 600 0.95em var(--font-code) }
.codes { display: flex; flex-wrap: wrap; align-items: center; gap: 0.3rem; padding-top: 0.15rem }
.codes .eyebrow { margin-right: 0.2rem }
