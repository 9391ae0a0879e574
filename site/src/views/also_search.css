.also .eyebrow { color: var(--side) }
.also input { width: 100%; color: var(--side); font: 1.15rem var(--font-heading) }
.how-read p, .short-forms p, .left-out p { margin: 0.2rem 0 0; overflow-wrap: anywhere }
