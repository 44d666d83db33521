.page {
  display: grid;
  grid-template-columns: minmax(0, 1fr);
  gap: 0.7rem;
  max-width: 88rem;
  margin: 0 auto;
  padding: 0.7rem clamp(0.5rem, 2vw, 1.5rem) 2rem;
}

.masthead { display: flex; flex-wrap: wrap; align-items: center; gap: 0.5rem 1rem }
h1 { margin: 0 auto 0 0; font-size: clamp(1.3rem, 3vw, 1.75rem); font-weight: 600 }
h1 em { color: var(--gold) }

.chamber, .mode { margin: 0; padding: 0 }
main, .play-area, .mode { display: grid; grid-template-columns: minmax(0, 1fr); align-items: start; gap: 0.7rem }

@media (width >= 68rem) {
  main { grid-template: "play briefing" auto "play table" 1fr / minmax(0, 1fr) 31rem }
  .play-area { grid-area: play }
  .briefing-area { grid-area: briefing }
  .table-area { grid-area: table }
}
