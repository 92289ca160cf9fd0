/* Each screen has a section, which ends with its layouts for smaller windows. */

@import "stet/look";

@palette { color: #b5362b }

:root {
  --font-heading: "Iowan Old Style", "Palatino Linotype", Palatino, Georgia, "Liberation Serif", serif;
  --paper: #fcf9f1;
  --plaster: #e9e1d1;
  --ink: #221e26;
  --faded: #655c52;
  --red: #c23a2c;
  --lift: 0 1px 2px #3a2c1433, 0 12px 32px -8px #3a2c1455;
}

body { margin: 0; background: var(--plaster) }
h1, h2, p, figure { margin: 0 }
h1 { font-weight: 400; line-height: 1.02; letter-spacing: -0.01em }
h1 em { color: var(--red); white-space: nowrap }

.welcome, .studio {
  box-sizing: border-box;
  min-height: 100dvh;
  color: var(--ink);
  background: radial-gradient(ellipse at 45% 30%, #f3ede0, var(--plaster) 75%);
}

/* The ink is always dark, so a high-contrast theme has to leave the paper as it is. */
.example, .receding span, .sheet, .pictures canvas, .frame, .plaque canvas { forced-color-adjust: none }

/* The welcome */

.welcome {
  display: flex;
  gap: clamp(2rem, 5vw, 5rem);
  justify-content: center;
  align-items: center;
  padding: 2rem;
}

.example {
  width: min((100dvh - 4rem) * 0.8, 46vw);
  aspect-ratio: 4 / 5;
  background: var(--paper);
  box-shadow: var(--lift);
}

.pitch { display: grid; gap: 1.4rem; justify-items: start; max-width: 28rem }
.pitch h1 { font-size: clamp(2.4rem, 5.4vw, 4.4rem) }
.pitch h1 em { display: block }
.lede { font: 1.35rem/1.35 var(--font-heading) }
.pitch ol { display: grid; gap: 0.4rem; margin: 0; padding-left: 1.3rem; font-size: 1rem }
.pitch li { margin: 0 }
.pitch li::marker { color: var(--red) }
.pitch button { height: 3.25rem; padding-inline: 1.5rem; font-size: 1.1rem }

.receding {
  display: grid;
  grid-template-columns: 9fr 6.5fr 4.5fr 3fr;
  gap: 1rem;
  align-items: center;
  width: 100%;
}

.receding span { background: var(--paper); box-shadow: 0 1px 3px #3a2c1444 }
.receding img { display: block; width: 100%; filter: blur(1px) drop-shadow(0 0 0 var(--ink)) }

/* In a narrow window, the example goes above the words. */
@media (width < 44rem) {
  .welcome { flex-direction: column; padding: 1.25rem }
  .example { width: min(100%, 32dvh) }
  .pitch { gap: 1rem }
  .lede { font-size: 1.15rem }
}

/* The studio */

.studio {
  --sheet-width: min((100dvh - 5rem) * 0.8, 100vw - 36rem);
  display: grid;
  grid-template: "title easel tools" auto "pictures easel tools" 1fr / 12.5rem var(--sheet-width) 17rem;
  gap: 1.25rem 2rem;
  justify-content: center;
  padding: 1.5rem 1rem 0;
}

.studio > header { grid-area: title }
.studio h1 { margin-bottom: 0.3rem; font-size: 2.1rem }
.studio nav { display: inline-flex; flex-wrap: wrap; gap: 0 1rem }

.easel { grid-area: easel }

.sheet {
  position: relative;
  aspect-ratio: 4 / 5;
  background: var(--paper);
  box-shadow: var(--lift);
  cursor: crosshair;
  touch-action: none;
  user-select: none;
  -webkit-user-select: none;
}

.sheet > * { position: absolute; inset: 0; width: 100%; height: 100%; pointer-events: none }
.sheet .guide { opacity: 0.36 }
.sheet .ring { fill: none; stroke: var(--red); stroke-width: 12; opacity: 0.6 }
.sheet .lead { stroke: var(--red); stroke-width: 20; stroke-dasharray: 1 60; stroke-linecap: round }
.sheet .source { stroke-width: 22; stroke-dasharray: 60 45; opacity: 1 }
.sheet .goal { fill: #c23a2c22; stroke-width: 26; opacity: 1 }

.sheet .flow-line {
  stroke: var(--red);
  stroke-width: 60;
  stroke-dasharray: 0 150;
  stroke-linecap: round;
  animation: flow 0.35s linear infinite;
}

.sheet .stretch { fill: none; stroke: var(--red); stroke-width: 110; stroke-linejoin: round; opacity: 0.4 }
.sheet .grip { fill: none; stroke: var(--red); stroke-width: 26 }

@keyframes flow { to { stroke-dashoffset: -150 } }
.sheet .tip { fill: var(--red); stroke: var(--paper); stroke-width: 20 }

.advice {
  padding-top: 0.8rem;
  min-height: 2.5rem;
  text-align: center;
  font: italic 1.05rem/1.2 var(--font-heading);
}

.pictures { grid-area: pictures; display: grid; gap: 1rem; align-content: start }
.pictures figure { max-width: calc((100dvh - 15.5rem) * 0.4) }

.pictures canvas {
  display: block;
  width: 100%;
  aspect-ratio: 4 / 5;
  background: var(--paper);
  box-shadow: 0 1px 3px #3a2c1444;
}

.pictures figcaption, .choice h2 {
  font: 600 0.72rem var(--font-sans);
  letter-spacing: 0.09em;
  text-transform: uppercase;
  color: var(--faded);
}

.pictures figcaption { padding-top: 0.45rem; white-space: nowrap }

.tools {
  grid-area: tools;
  display: flex;
  flex-direction: column;
  gap: 1.4rem;
  padding-bottom: 3.4rem;
}

.choice { display: grid; gap: 0.5rem; align-content: start; min-height: 6.6rem }
.choice .segmented { display: flex; width: 100% }
.choice .segmented button { flex: 1 1 auto }
.hint { min-height: 2.9em; font-size: 0.875rem; line-height: 1.45; color: var(--faded) }

.spool p { color: var(--faded) }

.spool strong {
  font: 2.1rem var(--font-heading);
  font-variant-numeric: lining-nums tabular-nums;
  color: var(--ink);
}

.spool progress { width: 100%; background: #3a2c1426 }
.spool progress::-webkit-progress-bar { background: none }

.tool-row { display: grid; grid-template-columns: 1fr auto 1fr; gap: 0.5rem }

.tool-row button {
  flex-direction: column;
  gap: 0.4rem;
  height: auto;
  padding: 0.9rem 0.5rem;
  background: #fcf9f166;
  font-size: 0.95rem;
}

.tool-row svg { width: 1.6rem; height: 1.6rem }

.tool-row [aria-pressed="true"] {
  background: var(--ink);
  border-color: var(--ink);
  color: var(--paper);
}

.corrections {
  display: flex;
  padding-top: 0.6rem;
  margin-bottom: -0.8rem;
  border-top: 1px solid #3a2c1422;
}

.corrections button { flex: 1 }

.step-back { display: grid; gap: 0.5rem; margin-top: auto }
.step-back button { height: 3.25rem; font-size: 1.1rem }

/* The studio's layouts. A rem is 16 pixels, unless the person has chosen larger text.

   Wide        The rules above, in three columns.
   Narrow      One column. The two layouts for phones start from this, and no window gets both.
     Upright   The pictures come right under the sheet, beside the tools that are used most.
     Sideways  A drag on the sheet can't scroll, so the page fits the window. Only the tools scroll.

   Tab's order depends on --tool-order. easel.stet reads it, and for `phone` puts Undo and Step back
   before the nibs. A layout that wants them there has to set it: if a style moved them instead, Tab
   wouldn't follow. */

:root { --tool-order: desk }

/* Narrow */
@media (width < 60rem), (width <= 68.75rem) and (aspect-ratio >= 2) {
  .studio {
    grid-template: "title" "easel" "tools" "pictures" 1fr / minmax(0, 38rem);
    gap: 0.6rem;
    padding: 0.8rem 0.9rem 1.5rem;
  }

  .studio > header { display: flex; justify-content: space-between; align-items: baseline }
  .studio h1 { font-size: 1.45rem }
  .sheet { max-width: max(60dvh, 18rem); margin: auto }
  .advice { min-height: 3.2rem; font-size: 0.95rem }
  .tools { gap: 0.9rem; padding-bottom: 0.8rem }
  .tool-row { order: -1 }
  .tool-row button { flex-direction: row; padding: 0.55rem }
  .spool strong { font-size: 1.4rem }
  .hint { min-height: 0 }
  .corrections { margin-bottom: -0.3rem }
  .step-back { margin-top: 0.4rem }
  .pictures { grid-template-columns: 1fr 1fr }
  .pictures figure { max-width: none }

  /* Upright */
  @media (width < 44rem) and (orientation: portrait) {
    :root { --tool-order: phone }
    .studio { grid-template: none / repeat(2, minmax(0, 19rem)); align-content: start; gap: 0.6rem 0.8rem }
    .studio h1 { font-size: 1.2rem }
    .studio nav { justify-content: end; column-gap: 0.7rem }
    .tools { display: contents }
    .studio > header, .easel, .tools > * { grid-area: auto / 1 / auto / -1 }
    .pictures { grid-area: 3 / 1 / span 2; gap: 0.5rem }
    .pictures figcaption { letter-spacing: 0; white-space: normal }
    .tools > .tool-row { grid-area: 3 / 2; grid-template-columns: repeat(3, 1fr); gap: 0.25rem }
    .tool-row button { flex-direction: column; justify-content: start; gap: 0.2rem; padding-inline: 0; font-size: 0.875rem; white-space: normal }
    .tools > .spool { grid-area: 4 / 2 }
    .corrections { padding-top: 0.3rem }
    .step-back { margin-top: 0 }
    .step-back button { order: -1; height: 2.75rem }
  }

  /* Sideways */
  @media (34rem <= width <= 68.75rem) and ((height < 30rem) or (aspect-ratio >= 2)) {
    :root { --tool-order: phone }

    .studio {
      --sheet-width: min((100dvh - 1rem) * 0.8, 100vw - 21.5rem);
      --picture-width: min((100dvh - 9rem) * 0.4, 100vw - var(--sheet-width) - 19rem);
      grid-template:
        "title sheet advice" minmax(3.6rem, auto)
        "pictures sheet tools" minmax(0, 1fr)
        / max(5rem, var(--picture-width)) var(--sheet-width) minmax(0, 22rem);
      gap: 0 0.6rem;
      height: 100dvh;
      padding: 0.5rem 0.5rem 0;
    }

    .studio > header { display: block }
    .studio h1 { margin: 0; font-size: 0.9rem }
    .studio h1 em { display: block }
    .studio nav { display: grid; justify-items: start }
    .studio > header button { font-size: 0.8rem }
    .pictures canvas { max-width: calc((100dvh - 9rem) * 0.4) }
    .easel { display: contents }
    .sheet { grid-area: sheet; align-self: start; max-width: none; margin: 0 }
    .advice { grid-area: advice; align-self: center; min-height: 0; padding: 0; font-size: 0.9rem }
    .pictures { grid-template-columns: 1fr; gap: 0.4rem; overflow-y: auto }
    .pictures figcaption { padding-top: 0.2rem; font-size: 0.65rem; letter-spacing: 0; white-space: normal }
    .tools { gap: 0.5rem; padding: 0.25rem 0.25rem 0.5rem; overflow-y: auto }
    .tools > * { flex: none }
    .tool-row { gap: 0.25rem }
    .tool-row button { gap: 0.25rem; padding: 0.5rem 0.3rem; font-size: 0.875rem }
    .tool-row svg { width: 1.25rem; height: 1.25rem }
    .corrections { margin: 0; padding: 0; border: none }
    .corrections button { padding-inline: 0.3rem }
    .step-back { gap: 0.3rem; margin: 0 }
    .step-back button { order: -1; height: 2.5rem; font-size: 1rem }

    /* On the smallest, the three tools only have room for their words. */
    @media (width < 40rem) { .tool-row svg { display: none } }
  }
}

/* Dialogs */

.sitters, .help, .refusal { background: var(--paper); color: var(--ink) }
.help p, .refusal p { margin-block: 0.8rem; color: inherit }
.sitters h2, .help h2, .refusal h2 { font-size: 1.7rem; font-weight: 400 }
.sitters p + p { margin-top: 0.5rem }
.companies { display: grid; gap: 0.5rem; margin-block: 1rem }

.companies button {
  justify-content: space-between;
  flex-wrap: wrap;
  height: auto;
  padding: 0.8rem 1rem;
  font-weight: 400;
  white-space: normal;
}

.companies b { font: 1.2rem var(--font-heading) }

/* The gallery. The lineup is measured in hundredths of its own width. */

.gallery, .wall-room {
  --gold: #d9b56a;
  --boards: repeating-linear-gradient(#5a3d29 0 1.3rem, #412b1c 1.3rem 1.38rem, #543825 1.38rem 3rem, #412b1c 3rem 3.08rem);
  color: #f3ecdc;
  background: #1d332c;
}

.gallery {
  --lineup-width: min(96vw, 160dvh);
  --unit: calc(var(--lineup-width) / 100);
  display: grid;
  grid-template: minmax(8rem, 1fr) auto minmax(calc(var(--unit) * 17), 1.1fr) / 100%;
  height: 100dvh;
  min-height: 30rem;
  overflow: clip;
}

.speech {
  z-index: 2;
  align-self: center;
  padding: 1rem;
  text-align: center;
  animation: appear 0.8s 1.8s both;
}

.decided .speech, .gallery.hung * { animation: none }
.speech h1 { font-size: clamp(1.6rem, 3.4vw, 2.8rem); font-style: italic }
.speech p { margin-top: 0.6rem; font-size: 1.05rem; color: #d5d9c9 }
.speech strong { color: var(--gold) }

.room {
  position: relative;
  transform-origin: 50% 40%;
  animation: step-back 3s cubic-bezier(0.5, 0, 0.2, 1);
}

/* These are the pool of light behind the lineup, and the floor. */
.room::before, .room::after { content: ""; position: absolute; inset-inline: 0 }

.room::before {
  top: -50%;
  bottom: -30%;
  background: radial-gradient(ellipse 46% 50% at 50% 50%, #55796655, transparent);
}

.room::after {
  top: calc(100% + var(--unit) * 5);
  height: 100dvh;
  border-top: calc(var(--unit) * 1.1) solid #142520;
  background: linear-gradient(#0007, #0000 6rem), var(--boards);
}

.lineup {
  position: relative;
  z-index: 1;
  display: grid;
  grid-template-columns: repeat(3, 11%) 22% repeat(3, 11%);
  column-gap: 1.5%;
  justify-content: center;
  align-items: start;
  width: var(--lineup-width);
  margin: auto;
}

.frame {
  position: relative;
  aspect-ratio: 4 / 5;
  background: var(--paper);
  box-shadow: 0 8px 18px #0008;
}

.frame canvas { position: absolute; inset: 0; width: 100%; height: 100% }

.drawing { grid-area: 1 / 4; padding: 0 calc(var(--unit) * 0.5) }

.drawing .frame {
  outline: calc(var(--unit) * 0.8) ridge #b8924a;
  box-shadow: 0 calc(var(--unit) * 1.4) calc(var(--unit) * 2.6) #000a;
}

.drawing .line { filter: blur(calc(var(--unit) * 0.17)); animation: blur-away 3s ease-in }
.drawing .haze { opacity: 0.5; animation: appear 3s ease-in }

.drawing figcaption {
  display: grid;
  width: fit-content;
  margin: calc(var(--unit) * 2) auto 0;
  padding: 0.35rem 0.8rem;
  font-size: 0.75rem;
  text-align: center;
  color: var(--ink);
  background: #efe7d3;
}

.drawing em { font: italic 0.9rem var(--font-heading) }

.candidate { position: relative; margin-top: calc(var(--unit) * 3) }

.candidate .frame {
  outline: 3px solid #0f1b17;
  filter: brightness(0.8);
  transition: filter 0.4s, outline-color 0.4s, scale 0.4s;
}

.decided .candidate .frame { filter: none }
.candidate.noticed .frame { outline: 4px solid var(--gold); filter: none; scale: 1.05 }

.candidate figcaption {
  display: flex;
  gap: 0.5rem;
  justify-content: center;
  align-items: baseline;
  margin-top: 0.7rem;
  font-size: 0.85rem;
}

.candidate b { font: 1.2rem var(--font-heading) }
.candidate.noticed figcaption { color: var(--gold) }

.rosette {
  position: absolute;
  top: -2.1rem;
  left: 50%;
  translate: -50%;
  padding: 0.15rem 0.7rem;
  border-radius: 1rem;
  font-size: 0.8rem;
  font-weight: 600;
  white-space: nowrap;
  background: var(--red);
}

.visitor {
  position: absolute;
  top: calc(var(--unit) * 20.5);
  width: calc(var(--unit) * 8.4);
  translate: -50%;
  transition: left 0.7s ease-in-out;
  animation: wander-in 3.2s ease-out;
}

.visitor svg { display: block; width: 100% }
.visitor .shadow { fill: #0005 }
.visitor .legs, .visitor .shoes { fill: #17141c }
.visitor .coat { fill: #c9a05c }
.visitor .seam { stroke: #a37e42; stroke-width: 2 }

.visitor .sleeve {
  fill: none;
  stroke: #b88f4c;
  stroke-width: 15;
  stroke-linecap: round;
  stroke-linejoin: round;
}

.visitor .skin { fill: #d9a583 }
.visitor .locks { fill: #d8d4cf }
.visitor .wisps { fill: none; stroke: #9f9a96; stroke-width: 1.5; stroke-linecap: round }
.visitor .beret, .visitor .scarf { fill: var(--red) }

.visitor .head {
  transform-origin: 60px 62px;
  animation: ponder 1.5s ease-in-out infinite alternate;
}

.decided .visitor .head { animation: none }

.exits {
  z-index: 2;
  display: flex;
  flex-wrap: wrap;
  gap: 0.6rem;
  justify-content: center;
  align-self: end;
  padding: 1.25rem 1rem;
}

.exits button { height: 2.75rem; padding-inline: 1.1rem; font-size: 1rem }

/* The visitor stands just above the buttons, so the note goes under them. */
.exits p { width: 100%; text-align: center; font-size: 0.875rem; line-height: 1 }
.hung .exits { padding-bottom: 0.5rem }

.close-up { width: fit-content; max-width: none; background: var(--paper); color: var(--ink) }
.close-up .frame { width: min((100dvh - 10rem) * 0.8, 96vw - 4rem); box-shadow: none }

.close-up footer {
  justify-content: space-between;
  align-items: center;
  margin-top: 0.5rem;
  font-variant-numeric: tabular-nums;
}

@keyframes step-back { from { scale: 2.7 } }
@keyframes blur-away { from { filter: blur(0) } }
@keyframes appear { from { opacity: 0 } }
@keyframes wander-in { 0%, 40% { left: -25% } }
@keyframes ponder { from { rotate: -7deg } to { rotate: 7deg } }

/* The gallery's layouts

   Large       The rules above, with the lineup in one row.
   Small       Each likeness goes under its number. The next two start from this, and no window gets both.
     Two rows  In a narrow window, the lineup hangs under the drawing, and the visitor stays beside that.
     Short     In a short window, the one row shrinks to fit. */

/* Small */
@media (width < 60rem), (height < 37.5rem) {
  .candidate figcaption {
    flex-direction: column;
    gap: 0;
    align-items: center;
    margin-top: 0.4rem;
    font-size: 0.75rem;
  }

  .visitor { top: calc(var(--unit) * 23) }

  /* Two rows */
  @media (width < 34rem), (width < 44rem) and (height >= 30rem) {
    .gallery {
      --lineup-width: min(88vw, 24rem);
      grid-template-rows: minmax(7.5rem, auto) auto 1fr;
      height: auto;
      min-height: 100dvh;
    }

    .speech p { font-size: 0.9rem }
    .room { transform-origin: 50% 18% }
    .room::after { top: calc(100% + 0.5rem) }
    .lineup { grid-template-columns: repeat(3, 1fr); gap: 0.4rem 0.9rem }
    .drawing { grid-area: 1 / 1 / auto / -1; width: 46%; margin: auto }
    .drawing .frame { outline-width: 6px }
    .drawing .line { filter: blur(1.2px) }
    .drawing figcaption { margin-top: 0.7rem; padding: 0.2rem 0.4rem }
    .candidate figcaption { flex-direction: row; gap: 0.4rem; align-items: baseline }
    .rosette { top: -0.8rem }

    .visitor {
      top: calc(var(--unit) * 21);
      left: 11% !important;
      width: calc(var(--unit) * 19);
      animation: none;
    }

    .exits { padding-top: 1.75rem }
    .exits p { order: -1; min-height: 1em; margin-bottom: -0.3rem; font-size: 0.72rem }
    .hung .exits { padding-block: 0.4rem 1.25rem }
    .exits button { flex: auto; padding-inline: 0.5rem; font-size: 0.9rem }
    .exits svg { display: none }
  }

  /* Short */
  @media (width >= 34rem) and (height < 30rem), (width >= 44rem) and (height < 37.5rem) {
    .gallery {
      --lineup-width: min(96vw, (100dvh - 10rem) * 3.2);
      grid-template-rows: minmax(4rem, 1fr) auto 1fr;
      min-height: 18rem;
    }

    .speech { padding: 0.25rem 0.5rem }
    .speech h1 { font-size: 1.5rem }
    .speech p { margin-top: 0.2rem; font-size: 0.875rem }
    .decided .room { animation: none }
    .room::after { top: calc(100% + 0.2rem) }
    .drawing { margin-top: var(--unit) }
    .drawing figcaption { padding: 0.1rem 0.3rem; font-size: 0.7rem; white-space: nowrap }
    .drawing em { font-size: 0.75rem }
    .candidate { margin-top: 1.7rem }
    .candidate figcaption { margin-top: max(0.4rem, var(--unit) * 0.8) }
    .candidate b { font-size: 1rem }
    .likeness { font-size: 0.7rem; white-space: nowrap }
    .rosette { top: -1.7rem; padding: 0 0.5rem; font-size: 0.75rem }
    .visitor { top: calc(var(--unit) * 13.75 + 4.6rem); width: calc(var(--unit) * 5) }
    .hung .visitor { bottom: -0.8rem }
    .hung .visitor svg { height: 100% }
    .exits { gap: 0.25rem 0.4rem; padding: 0.4rem 0.5rem }
    .exits p { font-size: 0.75rem }
    .hung .exits { padding-block: 0 0.25rem }
    .exits svg { display: none }

    /* There's only room for one row, so a button's words wrap before the row does. */
    .exits button {
      flex: 1 1 0;
      max-width: max-content;
      height: 2.5rem;
      padding-inline: 0.6rem;
      font-size: 0.875rem;
      line-height: 1.1;
      white-space: normal;
    }
  }
}

/* Your wall, which has one layout for every window */

:root:has(.wall-room) { scroll-padding-top: 4.5rem; background: #1d332c }

.wall-room {
  --margin: max(1rem, 50vw - 38rem);
  display: flex;
  flex-direction: column;
  min-height: 100dvh;
  background: radial-gradient(ellipse 50% 50% at 50% 50%, #55796655, transparent) 0 0 / 100% 50rem, #1d332c;
}

.wall-room::after {
  content: "";
  height: min(7rem, 16dvh);
  margin-top: auto;
  border-top: 0.8rem solid #142520;
  background: linear-gradient(#0007, #0000 6rem), var(--boards);
}

.wall-room > header {
  position: sticky;
  top: 0;
  z-index: 1;
  display: flex;
  flex-wrap: wrap;
  gap: 0.5rem;
  justify-content: space-between;
  align-items: center;
  padding: 0.5rem var(--margin);
  border-bottom: 2px solid #b8924a;
  background: #142520;
}

.wall-room h1 { font-size: clamp(1.6rem, 3vw, 2.2rem); font-style: italic }
.wall-room ul { margin: 0; padding: 0; list-style: none }
.wall-room li { margin: 0 }

.record {
  padding: min(1.5rem, 3dvh) var(--margin) 0;
  text-align: center;
  font: 1.15rem/1.5 var(--font-heading);
}

.record p { max-width: 30rem; margin: auto }
.record ul { display: flex; flex-wrap: wrap; gap: 0 2.5rem; justify-content: center; color: var(--gold) }

.wall-room .portraits {
  --space-width: clamp(9.5rem, 47vmin, 14rem);
  display: grid;
  grid-template-columns: repeat(auto-fit, var(--space-width));
  justify-content: center;
  padding: 0.5rem max(0rem, var(--margin) - 2rem) 2rem;
}

/* Each space has its size from the start, so that the rows stay put as the wall fills in. */

.portraits > li {
  box-sizing: border-box;
  min-height: calc((var(--space-width) - 1.5rem) * 1.25 + 7.5rem);
  padding: 1rem 0.75rem 0;
  text-align: center;
}

.portrait { display: block; width: 100%; outline-offset: 4px }
.portrait:hover .frame { border-color: var(--gold) }
.portraits:focus { outline: none }

.portraits .frame {
  display: block;
  box-sizing: border-box;
  border: 6px ridge #b8924a;
  content-visibility: auto;
}

.portraits .frame svg { position: absolute; inset: 0; width: 100%; height: 100%; pointer-events: none }
.portraits .frame path { fill: none; stroke: #17141c; stroke-linejoin: bevel }
.portraits .bare { display: grid; place-items: center; padding: 0.5rem; color: #f3ecdc; background: #142520 }
.bare + button { margin-top: 0.7rem }
.bare p { font: italic 1.05rem/1.3 var(--font-heading) }

.plaque {
  display: flex;
  gap: 0.4rem;
  align-items: center;
  margin-top: 0.7rem;
  padding: 0.3rem;
  font-size: clamp(0.72rem, 3.1vmin, 0.8rem);
  line-height: 1.3;
  text-align: left;
  color: var(--ink);
  background: #efe7d3;
}

.plaque canvas { flex: none; width: 30%; aspect-ratio: 4 / 5; background: var(--paper) }
.plaque > span { display: grid }
.plaque b { font: italic 1.1em var(--font-heading) }
.plaque.recognized { background: #ecd49a }

/* Motion */

@media (prefers-reduced-motion: reduce) {
  .gallery *, .sheet * { animation: none !important; transition: none !important }
}
