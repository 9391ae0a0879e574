/* The scroll padding keeps a column that takes the focus clear of the headings. */
.ledger { display: flex; overflow-x: auto; scroll-padding-left: 5rem; border-block: 1px solid var(--ruling) }

.headings, .turn {
  display: grid;
  grid-template-rows: 2rem 2.8rem 2.8rem 2.8rem 2rem;
  gap: 0;
  align-items: center;
  height: auto;
  padding: 0.4rem 0;
}

.headings { position: sticky; left: 0; z-index: 1; flex: none; padding-right: 1rem; background: var(--paper) }
.headings .name { color: var(--side) }

.turn { flex: 1 0 auto; justify-content: stretch; justify-items: center; min-width: 3.4rem; max-width: 16rem; border-radius: 0; outline-offset: -2px; transition: background 0.2s }
.turn:hover { background: color-mix(in srgb, var(--highlight) 40%, transparent) }
.turn[aria-current] { background: var(--highlight) }

.tile {
  display: grid;
  place-items: center;
  min-width: 2.7rem;
  height: 2.7rem;
  margin-inline: 0.3rem;
  padding-inline: 0.45rem;
  border: 1px solid color-mix(in srgb, var(--side) 45%, transparent);
  border-radius: 6px;
  background: var(--side-wash);
  color: var(--side);
  font: 600 1.6rem / 1 var(--font-heading);
  transition: background 0.2s, color 0.2s;
}

.unread .tile { border-color: var(--ruling); background: none; color: var(--muted-foreground); font-weight: 400 }
.tile.end { border-style: dashed; background: none; font: italic 1rem var(--font-heading) }
.tile.waiting { border-color: transparent; background: none }

.written { display: flex; align-items: center; gap: 0.2rem; padding-inline: 0.3rem; white-space: nowrap }
.or { color: var(--muted-foreground); font: italic 0.85rem var(--font-heading) }
.silent { padding-inline: 0.2rem; color: var(--muted-foreground) }

.rails { position: relative; display: grid; place-items: center; place-self: stretch }

/* Each piece of rail overlaps the next by a pixel, so that no seam shows. */
.rails svg { position: absolute; inset: 0; width: calc(100% + 1px); max-width: none; height: 100%; animation: lay 0.35s linear }
.rails path { fill: none; stroke: var(--side); stroke-width: 3; vector-effect: non-scaling-stroke }

.mark { position: relative; padding: 0 0.45rem; border-radius: 1rem; color: var(--paper); font: 600 0.75rem / 1.15rem var(--font-sans) }
.meet { background: var(--shared) }
.turn:last-child .rails svg { width: 100% }
.part { margin-left: 1.2rem; background: var(--foreground) }

@keyframes lay { from { clip-path: inset(0 100% 0 0) } to { clip-path: inset(0) } }
@media (prefers-reduced-motion: reduce) { .rails svg { animation: none } }

@media (max-width: 40rem) {
  .ledger { scroll-padding-left: 0 }
  .headings { display: none }
  .turn { min-width: 2.4rem }
  .tile { min-width: 2rem; height: 2.3rem; margin-inline: 0.15rem; padding-inline: 0.25rem; font-size: 1.25rem }
  .part { margin-left: 0.6rem }
  .mark { padding-inline: 0.25rem; font-size: 0.68rem }
}
