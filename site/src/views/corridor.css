.corridor { gap: 0.4rem; overflow: visible; border: 0; box-shadow: none }

.corridor :global([role="tab"]) { height: auto; padding: 3px; border: 0; border-radius: 50%; box-shadow: none }
.corridor :global([role="tab"][aria-selected="true"]) { box-shadow: 0 0 0 2px var(--gold) }

.medallion {
  display: grid;
  place-items: center;
  width: 2rem;
  height: 2rem;
  border-radius: 50%;
  background: var(--secondary);
  font: 700 0.85rem var(--font-heading);
}

.medallion.sealed { background: var(--proof); color: var(--card) }

/* A gold seal wears a crown and has a double rim, so that it doesn't differ by color alone. */
.medallion.gilded {
  position: relative;
  background: radial-gradient(at 30% 25%, #fff0c2, var(--gold) 55%, #c98b2b);
  box-shadow: inset 0 0 0 2px #ffe19a, inset 0 0 0 3px #8a5214;
  color: var(--ink);
}

.gilded :global(svg) {
  position: absolute;
  top: -0.65rem;
  width: 1.1rem;
  height: 1.1rem;
  fill: #ffe19a;
  stroke: var(--ink);
  stroke-width: 1.5;
}
