/* The road is as large as it can be while all of it fits in the window. */
.page {
  --panel-width: 350px;
  max-width: max(1010px, calc((100dvh - 164px) * 4 / 3 + var(--panel-width) + 48px));
  margin: 0 auto;
  padding: 0 16px 16px;
  background: none;
}

.page > header {
  display: flex;
  flex-wrap: wrap;
  align-items: center;
  gap: 8px 12px;
  min-height: 80px;
}

h1 {
  margin: 0 auto 0 0;
  padding: 0.3em 0.6em;
  border-radius: 8px;
  outline: 2px solid var(--ink);
  outline-offset: -5px;
  background: var(--sign);
  color: var(--ink);
  font-size: clamp(1.1rem, 2.4vw, 1.75rem);
  font-weight: 800;
  letter-spacing: 0.02em;
  text-transform: uppercase;
  rotate: -1deg;
}

main {
  display: grid;
  grid-template-columns: minmax(0, 1fr) var(--panel-width);
  gap: 16px;
}

/* The controls are laid out by the road's width, and not the window's. */
.road { position: relative; container-type: inline-size }

/* On a phone, the panel goes under the road. The menu, the panel and the workers change at this
   width too. */
@media (max-width: 820px) {
  .page { padding-inline: 8px }
  .page > header { padding-block: 10px }
  main { grid-template-columns: minmax(0, 1fr); gap: 10px }
  .road { width: 100%; max-width: 110dvh; margin-inline: auto }
}
