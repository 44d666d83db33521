.news:not(.sr-only) {
  --tone: var(--gold);
  margin: 0;
  padding: 0.55rem 1rem;
  border: 1px solid color-mix(in srgb, var(--tone) 50%, transparent);
  border-radius: 10px;
  background: color-mix(in srgb, var(--tone) 12%, var(--card));
  font-size: 0.95rem;
  text-align: center;
  text-wrap: balance;
}

.news.settled { --tone: var(--proof) }
strong { color: var(--tone) }

ol { display: grid; gap: 0.7rem; margin: 0; padding: 0; list-style: none }
li { display: grid; grid-template-columns: auto minmax(0, 1fr) auto; align-items: start; gap: 0.7rem; margin: 0 }

.ordinal { padding: 0.1rem 0.45rem; border-radius: 6px; background: var(--deep); font-weight: 600 }
.asked { font: italic 1.05rem/1.4 var(--font-heading) }
