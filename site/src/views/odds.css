.fate-proved { --tone: var(--proof) }
.fate-lucky { --tone: var(--gold) }
.fate-lost { --tone: #ff8585 }
.fate-unfinished { --tone: #a79fd0 }

.odds {
  display: grid;
  gap: 0.4rem;
  padding: 0.6rem 0.7rem 0.7rem;
  border-radius: 10px;
  background: #0d0b1d;
  box-shadow: inset 0 2px 8px #000a;
}

small { text-align: center }
dl { display: grid; grid-template-columns: repeat(4, 1fr); gap: 0.3rem; margin: 0; text-align: center }
dt { margin: 0; color: var(--muted-foreground); font-size: 0.7rem; letter-spacing: 0.06em; text-transform: uppercase }
dd { margin: 0; color: var(--tone); font: 700 clamp(1.1rem, 4vw, 1.7rem) / 1.2 var(--font-heading) }
.never dd { color: #8780ad; font-weight: 400 }

.bar { display: flex; height: 0.5rem; overflow: hidden; border-radius: 1rem }
.bar span { background: var(--tone); transition: width 0.4s }
.bar .fate-unfinished { background: repeating-linear-gradient(135deg, #5a5290 0 4px, #332d5e 0 8px) }

.finding { display: flex; flex-wrap: wrap; align-items: center; justify-content: space-between; gap: 0.3rem 0.7rem; min-height: 2rem }
.sure { color: var(--gold); font: 600 1.1rem var(--font-heading) }
.sure :global(svg) { margin-right: 0.4rem; fill: currentColor }
