@import "stet/look";

@palette { color: #2d6a45; gray: warm; buttons: ink }

/* The page is a ledger: paper, and a color of ink for each spelling. Green marks what they share. */
:root {
  --font-heading: "Iowan Old Style", "Palatino Linotype", Palatino, Georgia, "Liberation Serif", serif;
  --font-code: ui-monospace, "SF Mono", Consolas, "DejaVu Sans Mono", monospace;
  --font-size: 15px;
  --radius: 6px;
  --main-and-side: minmax(0, 1fr) clamp(18rem, 34%, 24rem);
  --desk: light-dark(#f3ecdd, #191714);
  --paper: light-dark(#fffcf5, #24211c);
  --ruling: light-dark(#ddd2ba, #453f35);
  --first: light-dark(#1d5a96, #84b9ee);
  --second: light-dark(#ad4316, #f2a077);
  --added: light-dark(#6d3f9c, #c7a4ee);
  --shared: light-dark(#23693e, #86d3a0);
  --highlight: light-dark(#fbeeb8, #433a1c);
}

.side-first { --side: var(--first) }
.side-second { --side: var(--second) }
.side-added { --side: var(--added) }
.side-first, .side-second, .side-added { --side-wash: color-mix(in srgb, var(--side) 10%, var(--paper)) }

html, body { background: var(--desk) }
main { display: grid; grid-template-columns: minmax(0, 1fr); gap: 1.1rem; max-width: 76rem; margin: 0 auto; padding: 1.5rem clamp(0.75rem, 3vw, 2rem) 3rem }

.masthead { display: flex; flex-wrap: wrap; align-items: end; justify-content: space-between; gap: 0.4rem 2rem; padding-bottom: 0.9rem; border-bottom: 4px double var(--ruling) }
.masthead h1 { margin: 0; font-size: clamp(1.7rem, 4vw, 2.5rem); font-weight: 600; line-height: 1.1 }
.masthead em { font-weight: 400 }
.masthead p { margin: 0; max-width: 30rem; color: var(--muted-foreground) }

/* The look's gray buttons would be lost on this paper. */
:is(button.small, .controls button:not(.primary), .tools > button) { border: 1px solid var(--ruling); background: var(--paper) }
:is(button.small, .controls button:not(.primary), .tools > button):is(:hover, [aria-pressed=true]) { background: var(--highlight) }

.eyebrow { color: var(--muted-foreground); font: 600 0.72rem / 1.6 var(--font-sans); letter-spacing: 0.09em; text-transform: uppercase }

.sheet { --background: var(--paper); padding: clamp(0.75rem, 2vw, 1.4rem); border: 1px solid var(--ruling); border-radius: 10px; background: var(--paper) }

.sheet header { display: flex; flex-wrap: wrap; align-items: baseline; gap: 0.5rem 1rem }
.sheet h2 { margin: 0; font: 600 1.4rem var(--font-heading) }

.code {
  padding: 0.1em 0.4em;
  border: 1px solid color-mix(in srgb, currentColor 35%, transparent);
  border-radius: 4px;
  background: var(--side-wash, transparent);
  color: var(--side, inherit);
  font: 600 0.9em var(--font-code);
  letter-spacing: 0.05em;
  overflow-wrap: anywhere;
}

.code.shared { border-color: var(--shared); background: var(--shared); color: var(--paper) }

.colophon { display: grid; grid-template-columns: repeat(auto-fit, minmax(15rem, 1fr)); gap: 1rem 2rem; padding: 0.5rem clamp(0.75rem, 2vw, 1.4rem); color: var(--muted-foreground) }
.colophon strong { color: var(--foreground); font: 600 1.05rem var(--font-heading) }

/* The two methods are drawn as the tabs of a file card. */
.comparison [role=tablist] { display: grid; grid-template-columns: 1fr 1fr; gap: 0.5rem; margin-bottom: -1px; overflow: visible; border: 0; box-shadow: none }

.comparison [role=tab] {
  justify-content: start;
  height: auto;
  min-width: 0;
  margin: 0;
  padding: 0.7rem clamp(0.6rem, 2vw, 1.4rem);
  border: 1px solid var(--ruling);
  border-radius: 10px 10px 0 0;
  background: color-mix(in srgb, var(--ruling) 35%, var(--desk));
  text-align: start;
  white-space: normal;
}

.comparison [role=tab][aria-selected=true] { border-bottom-color: var(--paper); background: var(--paper); box-shadow: inset 0 3px var(--foreground) }
.comparison > .sheet { margin: 0; border-radius: 0 0 10px 10px }
