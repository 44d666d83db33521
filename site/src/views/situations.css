/* The rows are tight, so that all 24 can be seen at once. */
.situations :global(table) { width: 100%; font-size: 0.83rem }
.situations :global(td) { height: 1.55rem; padding: 0 0.45rem }
.situations :global(th) { height: 2rem; padding: 0 0.45rem }

.situations :global(tr:has(.ruled-out) td) { opacity: 0.5 }
.situations :global(tr:has(.ruled-out) td:not(:last-child)) { text-decoration: line-through; filter: grayscale(1) }
.situations :global(tr:has(.truth)) { --row-background: #45372f }

.nature-truthful { color: #b4eea0 }
.nature-liar { color: #ff9db8 }
.nature-whimsical { color: #d5cfe8; font-style: italic }

.door { display: flex; align-items: center; gap: 0.3rem; color: var(--tone); font-weight: 600 }

.note { padding: 0.1rem 0.45rem; border-radius: 1rem; font-size: 0.75rem; font-weight: 700 }
.note[data-note="KA"] { background: var(--foreground); color: var(--ink) }
.note[data-note="ZU"] { background: #5a4fc0; color: #fff }
.note[data-note="KA or ZU"] { box-shadow: inset 0 0 0 1px #7d75ab }
.note[data-note="stumped"] { background: #763571; color: #fff }
.note.truth { background: var(--gold); color: var(--ink) }

@media (width < 36rem) {
  .panel.situations { padding-inline: 0.3rem }
  header { padding-inline: 0.7rem }
  .situations :global(:is(td, th)) { padding: 0 0.15rem; font-size: 0.7rem }
  .situations :global(th button) { margin: 0; padding: 0; font-size: inherit }
  .situations :global(th svg) { display: none }
  .note { padding-inline: 0.3rem; font-size: 0.65rem }
}
