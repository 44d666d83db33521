.temple {
  position: relative;
  isolation: isolate;
  display: grid;
  grid-template: "sun asha bast cleo moon" / 4fr 5fr 5fr 5fr 4fr;
  align-items: end;
  gap: 0 1.2%;
  padding: 2.4rem 2% 0.7rem;
  overflow: hidden;
  border: 1px solid var(--border);
  border-radius: 14px;
  outline: none;
  scroll-margin: 4.5rem;
}

/* The floor. */
.temple::before {
  content: "";
  position: absolute;
  inset: auto 0 0;
  z-index: -1;
  height: 2.4rem;
  border-top: 2px solid #6b4a52;
  background: linear-gradient(#43303f, #281d31);
}

.seat, .doorway { position: relative; min-width: 0 }
.doorway.tone-sun { grid-area: sun }
.doorway.tone-moon { grid-area: moon }
.seat.tone-asha { grid-area: asha }
.seat.tone-bast { grid-area: bast }
.seat.tone-cleo { grid-area: cleo }

.figure {
  display: block;
  width: 100%;
  height: auto;
  padding: 0;
  background: none;
  opacity: 1;
  transition: filter 0.3s;
}

.figure:enabled { cursor: pointer }
.figure:enabled[aria-pressed="false"] { filter: brightness(0.8) }
.figure:enabled:is(:hover, [aria-pressed="true"]) { filter: drop-shadow(0 0 12px color-mix(in srgb, var(--tone) 55%, transparent)) }

.plinth {
  display: block;
  padding: 0.15rem 0;
  border-top: 3px solid var(--tone);
  border-radius: 2px 2px 5px 5px;
  background: linear-gradient(#2c2344, #1d1733);
  color: var(--tone);
  font: 600 1rem/1.5 var(--font-heading);
  text-align: center;
  white-space: nowrap;
}

.figure:enabled[aria-pressed="true"] .plinth { background: var(--tone); color: var(--ink) }

.tag {
  position: absolute;
  bottom: calc(100% + 0.3rem);
  left: 50%;
  z-index: 1;
  margin: 0;
  padding: 0.1rem 0.7rem;
  translate: -50%;
  border: 1px solid var(--tone);
  border-radius: 1rem;
  background: var(--background);
  color: var(--tone);
  font-size: 0.85rem;
  font-weight: 600;
  white-space: nowrap;
  animation: pop 0.4s;
}

.bubble {
  bottom: calc(100% + 0.55rem);
  padding: 0.05rem 1rem;
  border: 0;
  background: var(--foreground);
  color: var(--deep);
  font: 700 1.5rem/1.35 var(--font-heading);
}

.bubble::after {
  content: "";
  position: absolute;
  top: calc(100% - 1px);
  left: calc(50% - 7px);
  border: 7px solid transparent;
  border-top-color: var(--foreground);
}

@keyframes pop { from { opacity: 0; scale: 0.4 } 70% { scale: 1.12 } }

@media (width < 36rem) {
  .temple { gap: 0 2px; padding-inline: 4px }
  .plinth { font-size: 0.75rem }
  .doorway .plinth { letter-spacing: -0.03em }
  .tag { padding-inline: 0.3rem; font-size: 0.65rem }
  .bubble { padding-inline: 0.7rem; font-size: 1.2rem }
}
