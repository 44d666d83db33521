.block { display: flex; align-items: center; padding: 0.25rem 0; animation: snap 0.2s ease-out }

/* Every other level is darker, so that a link stands out from the one around it. */
.inset:not(.piece-fact) { background: color-mix(in srgb, var(--face) 62%, #000) }

.words { display: flex; flex-wrap: wrap; align-items: center; gap: 0.3rem }
.words > span, .words > strong { white-space: nowrap }
.words > strong { padding: 0 0.2rem }

.tool {
  display: grid;
  flex: none;
  place-items: center;
  width: 1.5rem;
  min-height: 1.6rem;
  padding: 0;
  color: inherit;
  font-size: 0.8rem;
  opacity: 0.6;
  cursor: pointer;
}

.tool:is(:hover, :focus-visible, [aria-pressed="true"]) { opacity: 1 }

.gap {
  display: grid;
  flex: 0 1 auto;
  place-items: center;
  min-width: 4.5rem;
  padding: 0.35rem 0.9rem;
  border: 2px dashed #ffffff66;
  border-radius: 9px;
  background: #0c0a1c99;
  color: var(--muted-foreground);
  font-style: italic;
  text-align: center;
  cursor: pointer;
}

/* Lighting a place mustn't move anything, or it could slip from under the pointer. So a gap always
   has room for its longer label. */
.gap::before { content: attr(data-invitation); visibility: hidden }
.gap::before, .gap > span { grid-area: 1 / 1 }

.gap.target { border-color: var(--gold); color: var(--gold) }
.block.target { outline: 3px solid var(--gold); box-shadow: 0 0 14px var(--gold) }

select {
  field-sizing: content;
  width: auto;
  min-width: 0;
  height: 1.65rem;
  min-height: 0;
  padding: 0 1.15rem 0 0.45rem;
  border: 0;
  border-radius: 6px;
  background:
    conic-gradient(from -40deg at bottom, var(--gold) 80deg, transparent 0) right 0.4rem center / 8px 5px no-repeat,
    #201a3a;
  color: var(--foreground);
  font-weight: 600;
}

@keyframes snap { from { opacity: 0.3; scale: 1.1 } }
