h4 {
  margin: 0;
  color: var(--muted-foreground);
  font-size: 0.75rem;
  letter-spacing: 0.1em;
  text-align: center;
  text-transform: uppercase;
}

h4.sweep { color: var(--fair) }

/* The seesaws have to keep up with a sweep. */
.balances.sweep { --settling: 0s }
.balances { display: grid; gap: 8px; margin: 0; padding: 0; list-style: none }

li { display: grid; grid-template-columns: 3.3em 1fr 3.3em; align-items: baseline; margin: 0 }

/* The seesaw's pivot. */
li::after {
  content: "";
  grid-column: 1 / -1;
  justify-self: center;
  border: solid transparent;
  border-width: 0 7px 9px;
  border-bottom-color: #777b84;
}

b { font-size: 1.1rem; font-variant-numeric: tabular-nums }
.for-mo { color: var(--mo) }
.for-bert { color: var(--bert); text-align: end }

.earlier { grid-row: 2; align-self: start; color: var(--muted-foreground); font-size: 0.72rem; line-height: 1; white-space: nowrap }
.earlier + .earlier { text-align: end }

.food { font-weight: 600; text-align: center }
.food small { color: var(--muted-foreground); font-weight: 400 }
.food-bread .food { color: var(--bread) }
.food-cheese .food { color: var(--cheese) }
.food-pickle .food { color: var(--pickle) }
.tick { position: absolute; color: var(--fair); white-space: pre }

.beam {
  position: relative;
  grid-area: 2 / 2;
  align-self: end;
  height: 10px;
  margin-top: 6px;
  border-radius: 5px;
  background: var(--bert);
}

.share { height: 100%; border-radius: 5px 0 0 5px; background: var(--mo) }
.margin { position: absolute; inset-block: -3px; border-inline: 1.5px solid white }
.unweighed :is(.beam, .share) { background: #484b53 }

/* A contrast theme drops backgrounds, so there Mo's share is solid and Bert's is hollow. */
@media (forced-colors: active) {
  .beam { outline: 2px solid CanvasText; outline-offset: -2px }
  .share { background: CanvasText }
  li::after { forced-color-adjust: none; border-bottom-color: CanvasText }
}

@media (prefers-reduced-motion: no-preference) {
  .beam { transition: rotate var(--settling, 0.8s) cubic-bezier(0.3, 1.8, 0.5, 1) }
  .share { transition: width var(--settling, 0.8s) }
}
