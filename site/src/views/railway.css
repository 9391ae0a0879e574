.railway { display: grid; align-content: start; gap: 0.4rem; min-width: 0; margin: 0 }
svg { display: block; width: 100%; max-height: 34rem }
path { fill: none; stroke-width: 3.5 }

.bed { stroke: var(--ruling); stroke-width: 2 }
.rail { stroke: var(--side); stroke-dasharray: 1 2; stroke-dashoffset: 1; transition: stroke-dashoffset 0.45s }
.traveled .rail { stroke-dashoffset: 0 }

.letters { fill: var(--side); font: italic 600 14px var(--font-heading); text-anchor: end; visibility: hidden; paint-order: stroke; stroke: var(--paper); stroke-width: 3px }
.traveled .letters { visibility: visible }

.both { --side: var(--foreground) }
.neither { --side: var(--ruling) }

.stop circle { fill: var(--paper); stroke: var(--side); stroke-width: 2; transition: fill 0.3s, stroke 0.3s }
.stop text, .terminus .name { fill: var(--side); font: 600 16px var(--font-code); text-anchor: middle }
.stop.head circle { fill: var(--side) }
.stop.head text { fill: var(--paper) }

.terminus path { stroke: var(--side); stroke-width: 2; stroke-dasharray: 1 6; stroke-linecap: round }
.terminus rect { fill: var(--side-wash); stroke: var(--side) }
.terminus .name { letter-spacing: 1.5px }
.terminus .owner { fill: var(--side); font: italic 15px var(--font-heading) }
.terminus.both { --side: var(--shared); --side-wash: var(--shared) }
.terminus.both .name { fill: var(--paper) }

/* The map starts zoomed in here, and mustn't fill the screen, since a swipe on it doesn't scroll. */
@media screen and (max-width: 56rem), screen and (max-width: 960px) and (max-height: 480px) {
  svg { min-height: min(var(--readable-height), 55svh); max-height: 55svh }
}

@media (prefers-reduced-motion: reduce) { .rail { transition: none } }
