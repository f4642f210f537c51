.controls { display: flex; flex-wrap: wrap; align-items: center; gap: 10px; margin-top: 12px }

/* A control's words never change its size, which would move the others. */
.controls > * { min-width: 0 }
.controls > button { flex: 1 0 7.5em; min-height: 46px; padding-inline: 2px; line-height: 1.2; white-space: normal }
.controls .primary { flex-basis: 9em; background: var(--sign); color: var(--ink); font-size: 1.05rem; font-weight: 700 }

.tries { display: flex; flex: 2 0 170px; gap: 4px; margin: 0; padding: 0; list-style: none }

.tries li { flex: 1; margin: 0 }

.try {
  display: grid;
  justify-content: stretch;
  gap: 0;
  width: 100%;
  padding: 4px 0;
  border: 1px dashed #5b5e66;
  border-radius: 7px;
  color: var(--muted-foreground);
  line-height: 1.2;
  text-align: center;
}

.tries small { color: inherit; font-size: 0.72rem }
.tries .made { border-style: solid; color: var(--foreground) }
.tries .made:hover { border-color: var(--sign) }
.tries .won { --picked: var(--fair); border-color: var(--fair); color: var(--fair) }
.tries [aria-current="true"] { background: var(--picked); color: var(--ink) }

.slider { display: grid; flex: 5 0 170px; grid-template-columns: 1fr auto; align-items: center; padding: 0 4px; line-height: 1.1 }
.slider input { grid-area: 2 / 1 / auto / -1; width: 100% }
.slider span { text-align: end; font-variant-numeric: tabular-nums; white-space: nowrap }

.guide { position: relative; display: grid; flex: none; grid-template-columns: auto 4.2em; gap: 3px 5px; margin: 0; line-height: 1.1; white-space: nowrap }
.guide span { grid-column: 1 / -1 }
.guide small { grid-column: 2; align-self: center; font-size: 0.72rem }

/* The switch itself takes a press on its words, since a label would scroll it into view. */
.guide input::after { content: ""; position: absolute; inset: 0 }

/* A press must never move a control, so how they fall into rows depends only on the road's width.
   At the sizes above, they fit in one row from 760px: their flex bases and gaps come to 747px. If
   you change a size, check the three widths here, and the screens in scrolling.tests. */

/* These smaller sizes come to 622px, which keeps them in one row on a small laptop. */
@container (625px <= width < 760px) {
  .controls { column-gap: 6px }
  .controls > button { flex-basis: 6.8em }
  .controls .primary { flex-basis: 7.6em }
  .tries { flex-basis: 155px; gap: 2px }
  .tries small { font-size: 0.65rem; white-space: nowrap }
  .slider { flex-basis: 110px }
}

/* Two rows: the tries, the slider and the guide, and then the buttons. The 130px that's left over
   holds the guide and two gaps, and has no room for a button. */
@container (width < 625px) {
  .tries, .slider { flex-basis: calc(50% - 65px) }
}

/* Here that would squeeze the tries and the slider, so there are three rows: the tries, then the
   slider and the guide, and then the buttons. */
@container (width < 460px) {
  .tries { flex-basis: 100% }
  .slider { flex-basis: 60% }
}
