@import "stet/look";

@palette { color: #b5362b }

:root {
  --font-heading: "Iowan Old Style", "Palatino Linotype", Palatino, Georgia, "Liberation Serif", serif;
  --paper: #fcf9f1;
  --plaster: #e9e1d1;
  --ink: #221e26;
  --faded: #655c52;
  --red: #c23a2c;
  --lift: 0 1px 2px #3a2c1433, 0 12px 32px -8px #3a2c1455;
}

body { margin: 0; background: var(--plaster) }
h1, h2, p, figure { margin: 0 }
h1 { font-weight: 400; line-height: 1.02; letter-spacing: -0.01em }
h1 em { color: var(--red); white-space: nowrap }

/* The studio */

.studio {
  --sheet-width: min((100dvh - 5rem) * 0.8, 100vw - 36rem);
  display: grid;
  grid-template: "title easel tools" auto "pictures easel tools" 1fr / 12.5rem var(--sheet-width) 17rem;
  gap: 1.25rem 2rem;
  justify-content: center;
  box-sizing: border-box;
  min-height: 100dvh;
  padding: 1.5rem 1rem 0;
  color: var(--ink);
  background: radial-gradient(ellipse at 45% 30%, #f3ede0, var(--plaster) 75%);
}

.studio > header { grid-area: title }
.studio h1 { font-size: 2.1rem }

.easel { grid-area: easel }

.sheet {
  position: relative;
  aspect-ratio: 4 / 5;
  background: var(--paper);
  box-shadow: var(--lift);
  cursor: crosshair;
  touch-action: none;
  user-select: none;
  -webkit-user-select: none;
}

.sheet > * { position: absolute; inset: 0; width: 100%; height: 100%; pointer-events: none }
.sheet .guide { opacity: 0.36 }
.sheet .ring { fill: none; stroke: var(--red); stroke-width: 12; opacity: 0.6 }
.sheet .lead { stroke: var(--red); stroke-width: 20; stroke-dasharray: 1 60; stroke-linecap: round }
.sheet .source { stroke-width: 22; stroke-dasharray: 60 45; opacity: 1 }
.sheet .goal { fill: #c23a2c22; stroke-width: 26; opacity: 1 }
.sheet .flow-line { stroke: var(--red); stroke-width: 60; stroke-dasharray: 0 150; stroke-linecap: round; animation: flow 0.35s linear infinite }
@keyframes flow { to { stroke-dashoffset: -150 } }
.sheet .tip { fill: var(--red); stroke: var(--paper); stroke-width: 20 }

.advice { padding-top: 0.8rem; min-height: 2.5rem; text-align: center; font: italic 1.05rem/1.2 var(--font-heading) }

.pictures { grid-area: pictures; display: grid; gap: 1rem; align-content: start }
.pictures figure { max-width: calc((100dvh - 14rem) * 0.4) }
.pictures canvas { display: block; width: 100%; aspect-ratio: 4 / 5; background: var(--paper); box-shadow: 0 1px 3px #3a2c1444 }

.pictures figcaption, .choice h2 {
  font: 600 0.72rem var(--font-sans);
  letter-spacing: 0.09em;
  text-transform: uppercase;
  color: var(--faded);
}

.pictures figcaption { padding-top: 0.45rem }

.tools { grid-area: tools; display: flex; flex-direction: column; gap: 1.4rem; padding-bottom: 3.4rem }
.choice { display: grid; gap: 0.5rem; align-content: start; min-height: 6.6rem }
.choice .segmented { display: flex; width: 100% }
.choice .segmented button { flex: 1 1 auto }
.hint { min-height: 2.9em; font-size: 0.875rem; line-height: 1.45; color: var(--faded) }

.spool p { color: var(--faded) }
.spool strong { font: 2.1rem var(--font-heading); font-variant-numeric: lining-nums tabular-nums; color: var(--ink) }
.spool progress { width: 100% }

.tool-pair { display: grid; grid-template-columns: 1fr 1fr; gap: 0.6rem }
.tool-pair button { flex-direction: column; gap: 0.4rem; height: auto; padding: 0.9rem 0.5rem; background: #fcf9f166; font-size: 0.95rem }
.tool-pair svg { width: 1.6rem; height: 1.6rem }
.tool-pair [aria-pressed="true"] { background: var(--ink); border-color: var(--ink); color: var(--paper) }

.corrections { display: flex; justify-content: space-between }
