.stars { color: #484b53; font-size: 11px; line-height: 1; white-space: nowrap }
.earned { color: var(--sign) }
.hollow { display: none }

/* A contrast theme gives every star one color, so their shapes have to differ. */
@media (forced-colors: active) {
  .earned, .hollow { display: inline; color: CanvasText }
  .dim { display: none }
}

.win-sign {
  position: absolute;
  top: 10%;
  left: 50%;
  display: grid;
  justify-items: center;
  padding: 0.35em 0.7em 0.5em;
  border-radius: 14px;
  outline: 3px solid white;
  outline-offset: -8px;
  background: #12633f;
  box-shadow: 0 10px 30px rgb(0 0 0 / 0.5);
  color: white;
  font: 800 clamp(1.4rem, 4vw, 3rem) var(--font-heading);
  text-transform: uppercase;
  white-space: nowrap;
  pointer-events: none;
  translate: -50%;
  rotate: -4deg;
}

.win-sign .stars { color: #0b3d27; font-size: 1em }

@media (prefers-reduced-motion: no-preference) {
  .win-sign { animation: land 0.35s 0.4s backwards cubic-bezier(0.3, 1.4, 0.5, 1) }
}

@keyframes land {
  from { opacity: 0; scale: 2 }
}
