.corridor { gap: 0.4rem; overflow: visible; border: 0; box-shadow: none }

.corridor :global([role="tab"]) { height: auto; padding: 3px; border: 0; border-radius: 50%; box-shadow: none }
.corridor :global([role="tab"][aria-selected="true"]) { box-shadow: 0 0 0 2px var(--gold) }

.medallion {
  display: grid;
  place-items: center;
  width: 2rem;
  height: 2rem;
  border-radius: 50%;
  background: var(--secondary);
  font: 700 0.85rem var(--font-heading);
}

/* A plain seal wears a tick and a gold one a crown, so that neither differs by color alone. Forced
   colors take away fills and shadows, and show the rim in their place. */
.medallion.sealed {
  position: relative;
  background: var(--proof);
  color: var(--card);
  outline: 2px solid transparent;
  outline-offset: -2px;
}

.medallion.gilded {
  background: radial-gradient(at 30% 25%, #fff0c2, var(--gold) 55%, #c98b2b);
  box-shadow: inset 0 0 0 2px #ffe19a, inset 0 0 0 3px #8a5214;
  color: var(--ink);
  outline: 4px double transparent;
  outline-offset: -4px;
}

.sealed :global(svg) { position: absolute; width: 1.1rem; height: 1.1rem }

.sealed:not(.gilded) :global(svg) {
  right: -0.3rem;
  bottom: -0.4rem;
  padding: 2px;
  border: 1px solid;
  border-radius: 50%;
  background: var(--card);
  color: var(--proof);
  stroke-width: 4;
}

.gilded :global(svg) { top: -0.65rem; fill: #ffe19a; stroke: var(--ink); stroke-width: 1.5 }

@media (forced-colors: active) {
  .sealed:not(.gilded) :global(svg) { background: Canvas; color: CanvasText }
}
