.rules { width: min(38rem, 100vw - 1.5rem); max-width: none }
h2 { outline: none; font-size: 1.5rem }
h3 { margin: 0 0 0.15rem; color: var(--gold); font-size: 1.1rem }
p { margin: 0 }
