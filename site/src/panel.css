.panel {
  display: flex;
  flex-direction: column;
  gap: 8px;
  padding: 14px 18px;
  border-radius: 12px;
  background: var(--slab);
}

.panel header { display: flex; justify-content: space-between; align-items: start }
.panel h2 { font-family: var(--font-heading); font-size: 1.6rem; font-weight: 700 }
.panel hgroup p { margin: 0; font-size: 0.75rem; letter-spacing: 0.1em; text-transform: uppercase }

.apology { margin: 0; padding: 6px 10px; border: 1px solid; border-radius: 8px; color: var(--sign); font-size: 0.93rem; line-height: 1.35 }

.scales { display: grid; gap: 8px; padding-top: 12px; border-top: 1px solid #3a3d44 }

/* On a phone, once something has been weighed, the verdict comes first, where it can be seen with
   the road. The scales follow it. */
@media (max-width: 820px) {
  .panel.has-weighed > :global(.commentary) { order: -2; min-height: 0 }
  .panel.has-weighed > .scales { order: -1; margin-bottom: 8px }
}
