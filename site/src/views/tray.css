.tray { display: grid; grid-template-columns: auto 1fr; align-items: baseline; gap: 0.5rem 0.7rem }
.shelf { display: flex; flex-wrap: wrap; gap: 0.45rem }

.piece {
  padding: 0.3rem 0.75rem;
  font-weight: 600;
  cursor: pointer;
  user-select: none;
  transition: translate 0.12s;
}

.piece:enabled:hover { translate: 0 -2px }
.piece:disabled { opacity: 0.4; text-decoration: line-through; cursor: not-allowed }

.piece.held {
  position: fixed;
  z-index: 10;
  translate: -50% -110%;
  rotate: -3deg;
  box-shadow: 0 8px 20px #000a;
  white-space: nowrap;
  pointer-events: none;
}

@media (width < 36rem) {
  .tray { grid-template-columns: 1fr }
  .tray > .muted { display: none }
}
