.spellings { display: grid; grid-template-columns: 1fr 1fr; gap: 0.25rem 2rem }
.spelling { min-width: 0 }
.spelling label { gap: 0 }
.spelling .eyebrow { color: var(--side) }

.spelling input {
  width: 100%;
  height: auto;
  padding: 0.1rem 0.25rem;
  border: 0;
  border-bottom: 3px solid var(--side);
  border-radius: 0;
  background: none;
  box-shadow: none;
  color: var(--side);
  font: clamp(1.4rem, 4vw, 2.3rem) / 1.25 var(--font-heading);
}

.spelling input::placeholder { font-style: italic; opacity: 0.6 }
.spelling input:focus { outline: 0; background: var(--side-wash) }

/* It keeps its height when it's empty, so that the page doesn't jump as someone types. */
.read-as { display: block; min-height: 1.3rem; color: var(--muted-foreground); overflow-wrap: anywhere }

.afresh { grid-column: 1 / -1; display: flex; align-items: center; justify-content: space-between; gap: 0.75rem }
.afresh > button { flex: none }

.examples { display: flex; align-items: center; gap: 0.4rem; overflow-x: auto; padding: 3px 0 }
.examples button { flex: none; padding-inline: 0.55rem; border-radius: 1rem; font-weight: 400 }

@media (min-width: 56rem) { .examples { flex-wrap: wrap } }
@media (max-width: 40rem) { .spellings { column-gap: 1rem } }
@media print { .afresh { display: none } }
