@import "stet/look";

@palette { color: #ffc21a; gray: neutral }

:root {
  --sign: #ffc21a;
  --ink: #17181b;
  --slab: #23252a;
  --mo: #5cc8ff;
  --bert: #ff8fa8;
  --fair: #4be3ac;
  --picked: #d5d8de;
  --bread: #f3e4c4;
  --cheese: #ffb31c;
  --pickle: #8ac943;
  --font-size: 15px;
  --font-heading: "Avenir Next Condensed", "Roboto Condensed", "Arial Narrow", "Liberation Sans Narrow", sans-serif;
}

html, body { background: var(--ink) }

/* Otherwise a lunch whose panel needs a scroll bar would move the controls. A touch screen's scroll
   bar takes no room. */
@media not all and (pointer: coarse) {
  html { scrollbar-gutter: stable }
}

body::before {
  content: "";
  display: block;
  height: 8px;
  background: repeating-linear-gradient(-45deg, var(--sign) 0 14px, var(--ink) 14px 28px);
}

/* The road is as large as it can be while all of it fits in the window. */
.page {
  --panel-width: 350px;
  max-width: max(1010px, calc((100dvh - 164px) * 4 / 3 + var(--panel-width) + 48px));
  margin: 0 auto;
  padding: 0 16px 16px;
  background: none;
}

.page > header {
  display: flex;
  flex-wrap: wrap;
  align-items: center;
  gap: 8px 12px;
  min-height: 80px;
}

dialog h2:focus { outline: none }

h1 {
  margin: 0 auto 0 0;
  padding: 0.3em 0.6em;
  border-radius: 8px;
  outline: 2px solid var(--ink);
  outline-offset: -5px;
  background: var(--sign);
  color: var(--ink);
  font-size: clamp(1.1rem, 2.4vw, 1.75rem);
  font-weight: 800;
  letter-spacing: 0.02em;
  text-transform: uppercase;
  rotate: -1deg;
}

main {
  display: grid;
  grid-template-columns: minmax(0, 1fr) var(--panel-width);
  gap: 16px;
}

.road { position: relative; container-type: inline-size }

canvas {
  display: block;
  width: 100%;
  aspect-ratio: 4 / 3;
  border-radius: 12px;
  background: #2c2f35;
  touch-action: none;
  user-select: none;
}

canvas.aiming { cursor: move }
canvas.aiming.over-handle { cursor: grab }

/* The menu. A square lunch is for the knife, and a round one is for the cutter. */

nav { display: flex; gap: 6px }

.dish { display: grid; justify-items: center; gap: 0; padding: 0; background: none; line-height: 1 }

.dish b {
  display: grid;
  place-items: center;
  width: 34px;
  height: 34px;
  border: 2px solid #5b5e66;
  border-radius: 7px;
}

.dish-cutter b { border-color: #64a832; border-radius: 50% }
.dish:hover b { border-color: var(--sign) }
.dish[aria-current="true"] b { border-color: var(--sign); background: var(--sign); color: var(--ink) }

/* The panel beside the road. */

.panel {
  display: flex;
  flex-direction: column;
  gap: 8px;
  padding: 14px 18px;
  border-radius: 12px;
  background: var(--slab);
}

.panel header { display: flex; justify-content: space-between; align-items: start }
.panel h2 { font-family: var(--font-heading); font-size: 1.6rem; font-weight: 700 }
.panel hgroup p { margin: 0; font-size: 0.75rem; letter-spacing: 0.1em; text-transform: uppercase }

.apology { margin: 0; padding: 6px 10px; border: 1px solid; border-radius: 8px; color: var(--sign); font-size: 0.93rem; line-height: 1.35 }

.commentary { min-height: 7rem }
.commentary h3 { margin: 0; font-size: 1.15rem; font-weight: 700 }
.commentary h3 small { padding: 2px 6px; border-radius: 5px; background: var(--picked); color: var(--ink); font-size: 0.8rem; vertical-align: 2px }
.commentary p { margin: 4px 0 0; font-size: 0.93rem; line-height: 1.35 }
.commentary .won { color: var(--fair) }
.won { --picked: var(--fair) }
.hint { color: var(--muted-foreground) }
.refusal { color: var(--sign) }

.scales { display: grid; gap: 8px; padding-top: 12px; border-top: 1px solid #3a3d44 }

.tips {
  margin: auto 0 0;
  padding: 10px 10px 10px 26px;
  border-radius: 8px;
  background: var(--ink);
  color: var(--muted-foreground);
  font-size: 0.87rem;
}

/* The controls under the road. */

.controls { display: flex; flex-wrap: wrap; align-items: center; gap: 10px; margin-top: 12px }

/* A control's words never change its size, which would move the others. */
.controls > * { min-width: 0 }
.controls > button { flex: 1 0 7.5em; min-height: 46px; padding-inline: 2px; line-height: 1.2; white-space: normal }
.controls .primary { flex-basis: 9em; background: var(--sign); color: var(--ink); font-size: 1.05rem; font-weight: 700 }

.tries { display: flex; flex: 2 0 170px; gap: 4px; margin: 0; padding: 0; list-style: none }

.tries li { flex: 1; margin: 0 }

.try {
  display: grid;
  justify-content: stretch;
  gap: 0;
  width: 100%;
  padding: 4px 0;
  border: 1px dashed #5b5e66;
  border-radius: 7px;
  color: var(--muted-foreground);
  line-height: 1.2;
  text-align: center;
}

.tries small { color: inherit; font-size: 0.72rem }
.tries .made { border-style: solid; color: var(--foreground) }
.tries .made:hover { border-color: var(--sign) }
.tries .won { border-color: var(--fair); color: var(--fair) }
.tries [aria-current="true"] { background: var(--picked); color: var(--ink) }

.slider { display: grid; flex: 5 0 170px; grid-template-columns: 1fr auto; align-items: center; padding: 0 4px; line-height: 1.1 }
.slider input { grid-area: 2 / 1 / auto / -1; width: 100% }
.slider span { text-align: end; font-variant-numeric: tabular-nums; white-space: nowrap }

.guide { position: relative; display: grid; flex: none; grid-template-columns: auto 4.2em; gap: 3px 5px; margin: 0; line-height: 1.1; white-space: nowrap }
.guide span { grid-column: 1 / -1 }
.guide small { grid-column: 2; align-self: center; font-size: 0.72rem }

/* The switch itself takes a press on its words, since a label would scroll it into view. */
.guide input::after { content: ""; position: absolute; inset: 0 }

@container (625px <= width < 760px) {
  .controls { column-gap: 6px }
  .controls > button { flex-basis: 6.8em }
  .controls .primary { flex-basis: 7.6em }
  .tries { flex-basis: 155px; gap: 2px }
  .tries small { font-size: 0.65rem; white-space: nowrap }
  .slider { flex-basis: 110px }
}

@container (width < 625px) {
  .tries, .slider { flex-basis: calc(50% - 65px) }
}

@container (width < 460px) {
  .tries { flex-basis: 100% }
  .slider { flex-basis: 60% }
}

/* On a phone, the panel goes under the road. */
@media (max-width: 820px) {
  .page { padding-inline: 8px }
  .page > header { padding-block: 10px }
  nav { flex: 1 0 100%; justify-content: space-between; gap: 0 }
  main { grid-template-columns: minmax(0, 1fr); gap: 10px }
  .road { width: 100%; max-width: 110dvh; margin-inline: auto }

  /* Once something has been weighed, the verdict comes first, where it can be seen with the road.
     The scales follow it. */
  .panel:not(:has(.unweighed)) .commentary { order: -2; min-height: 0 }
  .panel:not(:has(.unweighed)) .scales { order: -1; margin-bottom: 8px }
}
