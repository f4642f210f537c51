nav { display: flex; gap: 6px }

.dish { display: grid; justify-items: center; gap: 0; padding: 0; background: none; line-height: 1 }

.dish b {
  display: grid;
  place-items: center;
  width: 34px;
  height: 34px;
  border: 2px solid #5b5e66;
  border-radius: 7px;
}

/* A square lunch is for the knife, and a round one is for the cutter. */
.dish-cutter b { border-color: #64a832; border-radius: 50% }

.dish:hover b { border-color: var(--sign) }
.dish[aria-current="true"] b { border-color: var(--sign); background: var(--sign); color: var(--ink) }

/* On a phone, the menu has a row to itself. */
@media (max-width: 820px) {
  nav { flex: 1 0 100%; justify-content: space-between; gap: 0 }
}
