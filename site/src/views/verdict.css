.verdict-proved { --tone: var(--proof) }
.verdict-lucky { --tone: var(--gold) }
.verdict-lost { --tone: #ff8585 }

.panel.verdict {
  justify-items: center;
  padding: 1.5rem 1rem;
  border-color: color-mix(in srgb, var(--tone) 50%, transparent);
  outline: none;
  background: radial-gradient(at top, color-mix(in srgb, var(--tone) 16%, var(--card)), var(--card) 70%);
  font-size: 1rem;
  text-align: center;
}

.verdict h2 { margin: 0; color: var(--tone); font-size: 2rem }
.finale { color: var(--gold); font: italic 1.25rem var(--font-heading) }
.row { justify-content: center; margin-top: 0.4rem }

.seal {
  display: grid;
  place-items: center;
  width: 4rem;
  height: 4rem;
  border: 5px double var(--card);
  border-radius: 50%;
  background: var(--tone);
  color: var(--card);
  font-size: 1.9rem;
  animation: stamp 0.5s ease-in;
}

@keyframes stamp { from { opacity: 0; scale: 2.5; rotate: -30deg } }
