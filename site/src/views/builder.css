section, .tablet { outline: none }

.tablet {
  display: flex;
  align-items: center;
  justify-content: safe center;
  min-height: 5.2rem;
  padding: 0.7rem;
  overflow-x: auto;
  border-radius: 10px;
  background: radial-gradient(#ffffff12 1px, transparent 1.5px) 0 0 / 14px 14px, #0d0b1d;
  box-shadow: inset 0 2px 8px #000a;
}

footer { display: flex; flex-wrap: wrap; align-items: center; gap: 0.5rem 1rem }
.reading { flex: 1 1 16rem; font: italic 1.1rem/1.3 var(--font-heading) }
.segmented [aria-pressed="true"] { color: var(--tone) }
.primary { min-width: 6.5rem; font-weight: 700 }
