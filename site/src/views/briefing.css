.briefing { outline: none }
.purse { display: flex; align-items: center; gap: 0.3rem; color: var(--gold); font-weight: 600 }

.coin {
  width: 1.3rem;
  height: 1.3rem;
  border: 2px solid #ffe19a;
  border-radius: 50%;
  background: var(--gold);
  box-shadow: inset 0 0 0 2px #b97f2e;
  transition: all 0.6s;
}

.coin.spent { border: 2px dashed #6b6491; background: transparent; box-shadow: none; rotate: y 180deg }

.inscription {
  display: grid;
  padding: 0.45rem 0.8rem;
  border: 1px solid #6b4a52;
  border-radius: 8px;
  background: linear-gradient(#43303f, #2f2238);
  text-align: center;
}

.inscription small { color: #d9bfa6; font-size: 0.7rem; letter-spacing: 0.12em; text-transform: uppercase }
.inscription q { color: #ffe19a; font: 600 1.2rem/1.35 var(--font-heading); quotes: none; text-wrap: balance }

.record { display: flex; align-items: center; gap: 0.45rem }
.record strong, .record :global(svg) { color: var(--gold) }
.record :global(svg) { fill: currentColor }
