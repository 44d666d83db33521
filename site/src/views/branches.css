/* A row is as tall as its sentence, and has an upright line for each step above it. */
.branches { --indent: 1.5rem; overflow: visible }

.branches :global(.tree-row) {
  align-items: start;
  height: auto;
  padding: 0.3rem 0.4rem 0.3rem calc(var(--depth) * var(--indent));
  background: repeating-linear-gradient(to right, #5a5290 0 1px, transparent 0 var(--indent)) 0.5rem 0 /
    calc(var(--depth) * var(--indent)) 100% no-repeat;
  font-size: 0.95rem;
  line-height: 1.5rem;
  cursor: pointer;
}

.branches :global(.tree-arrow) { width: 1.1rem; height: 1.5rem; margin: 0; padding: 0 }
.branches :global(.tree-row:hover) { background-color: var(--muted) }

.branches :global(.tree-row[aria-selected="true"]) {
  background-color: var(--accent);
  box-shadow: inset 3px 0 var(--gold);
}

@media (width < 36rem) {
  .branches { --indent: 0.6rem }
}

.line { white-space: normal }
strong { color: var(--tone); white-space: nowrap }
strong :global(.mark) { margin-right: 0.25em }
i { font: italic 1.05rem/1.35 var(--font-heading) }
.unplanned { color: var(--muted-foreground); font-style: italic }

.reply { padding: 0.1rem 0.45rem; border-radius: 1rem; font-size: 0.75rem }
.reply[data-reply="KA"] { background: var(--foreground); color: var(--ink) }
.reply[data-reply="ZU"] { background: #5a4fc0; color: #fff }
.reply[data-reply="stumped"] { background: #763571; color: #fff }

.rating {
  display: inline-block;
  padding: 0 0.55rem;
  border: 1px solid color-mix(in srgb, currentColor 50%, transparent);
  border-radius: 0.7rem;
  color: #ff9d9d;
  font-size: 0.8rem;
  line-height: 1.3rem;
}

.rating.proof { color: var(--proof); font-weight: 700 }
