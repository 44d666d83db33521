.corridor { gap: 0.4rem; overflow: visible; border: 0; box-shadow: none }

.corridor :global([role="tab"]) { height: auto; padding: 3px; border: 0; border-radius: 50%; box-shadow: none }
.corridor :global([role="tab"][aria-selected="true"]) { box-shadow: 0 0 0 2px var(--gold) }

.medallion {
  display: grid;
  place-items: center;
  width: 2rem;
  height: 2rem;
  border-radius: 50%;
  background: var(--secondary);
  font: 700 0.85rem var(--font-heading);
}

.medallion.sealed { background: var(--proof); color: var(--card) }
