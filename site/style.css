@import "stet/look";

@palette { color: #f2bd55 }

/* It's always night at the temple, so there's no light theme. */
:root.dark {
  --background: #100e22;
  --card: #1a1733;
  --popover: #221e40;
  --muted: #221e40;
  --secondary: #2a2550;
  --accent: #332d5e;
  --border: #332e58;
  --foreground: #f4ecdc;
  --muted-foreground: #b5aecf;
  --primary: #f2bd55;
  --primary-hover: #ffd27a;
  --primary-foreground: #2a1a05;
  --font-heading: "Iowan Old Style", "Palatino Linotype", Palatino, Georgia, "Liberation Serif", serif;

  --gold: #f2bd55;
  --ink: #2b1b12;
  --proof: #6fe0a8;
}

/* Each sphinx and door has a color, which whatever is inside these classes reads as --tone. */
.tone-asha { --tone: #4fd1bd; --deep: #14706b }
.tone-bast { --tone: #ff8f77; --deep: #a1372f }
.tone-cleo { --tone: #c4a2ff; --deep: #5739a8 }
.tone-sun { --tone: #ffc44d; --deep: #8a5214 }
.tone-moon { --tone: #a5d2ff; --deep: #2a4a85 }

h1, h2, h3 { font-family: var(--font-heading) }

.panel {
  display: grid;
  grid-template-columns: minmax(0, 1fr);
  gap: 0.7rem;
  padding: 0.85rem 1rem;
  border: 1px solid var(--border);
  border-radius: 14px;
  background: var(--card);
}

.panel > header {
  display: flex;
  flex-wrap: wrap;
  align-items: center;
  gap: 0.25rem 0.5rem;
}

.panel h2 { margin: 0 auto 0 0; font-size: 1.25rem; font-weight: 600 }
.panel p { margin: 0 }

/* A piece looks the same in the tray and on the tablet. */
.piece {
  --face: #1d6470;
  --edge: #4aa9b3;
  border: 1px solid var(--edge);
  border-radius: 9px;
  background: var(--face);
  box-shadow: 0 2px 0 #0007;
  color: #fff;
}

.piece-fact { --face: #ecd6a8; --edge: #fff0cd; color: var(--ink) }
.piece-quote { --face: #763571; --edge: #c274ba }

@media (prefers-reduced-motion: reduce) {
  *, ::before, ::after { animation: none !important; transition: none !important }
}

/* A tooltip often lies over the next piece, and mustn't take the click that's meant for that. */
.floating-panel:has([role="tooltip"]) { pointer-events: none }
