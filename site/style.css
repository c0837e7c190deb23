@import "stet/look";

@palette { color: #a63a1e; gray: warm }

:root {
  --font-heading: "Iowan Old Style", "Palatino Linotype", Palatino, Georgia, "Liberation Serif", serif;
  --font-size: 16px;
  --radius: 10px;
  --floor: #7d2a1a;
  --flour: #fff8ec;
  --guide: #f2bd9a;
  --turmeric: #ffc53d;
  --peacock: #7fdcf0;
  --wash: #d4740f;
  --leaf: #9be86f;
  --well: light-dark(#f3e7d3, #2c1e1a);
  --secondary: light-dark(#f4e6d0, #3a2823);
  --input: light-dark(#857565, #9a877c);
  --popover: light-dark(#fffaf1, #261a17);
  --border: light-dark(#e4d4bb, #40302a);
}

:root, body { background: light-dark(#faf3e7, #1b1210) }

h2, h3 { font-family: var(--font-heading) }

.page {
  display: grid;
  gap: 1.25rem;
  max-width: 73rem;
  margin-inline: auto;
  padding: 1.25rem 1.5rem 2.5rem;
}

.masthead { display: flex; align-items: center; justify-content: space-between; gap: 1rem }
.masthead .row { flex: none; gap: 0 }
.masthead h1 { font-size: 2rem; color: var(--primary-text) }

.practice {
  display: grid;
  grid-template-columns: minmax(0, clamp(26rem, 100vh - 9rem, 41rem)) minmax(21rem, 1fr);
  grid-template-rows: auto 1fr;
  gap: 1.25rem 2rem;
  align-items: start;
}

.board { grid-area: 1 / 1 / 3 / 2 }
.panel { padding-top: 1.25rem; border-top: 1px solid var(--border) }
.panel .stack { --gap: 1rem }
.panel .row { --gap: 0.5rem }
.panel .primary { width: 100%; min-height: 2.9rem; font-size: 1.05rem; font-weight: 600 }

/* This keeps the room that the tools took, since a page that gets shorter may have to scroll back. */
[data-stage="drawing"] + .panel { min-height: 32rem }

/* A floor of red oxide. Its grain lies over the lines, which makes them look like powder. */
.floor {
  position: relative;
  overflow: hidden;
  background: radial-gradient(circle at 50% 42%, #8f3520, #69200f 95%);

  /* A high-contrast theme would take the floor away, and leave the flour its own color. */
  forced-color-adjust: none;
}

.floor::after {
  content: "";
  position: absolute;
  inset: 0;
  background: url(/grain.svg);
  opacity: 0.55;
  pointer-events: none;
}

.flour, .dots { fill: none; stroke: var(--flour); stroke-linecap: round; stroke-linejoin: round }
.flour { stroke-width: 1.35 }
.dots { stroke-width: 2.8 }

@media (width < 52rem) {
  .page { gap: 0.75rem; padding: 0.75rem 0.75rem 2rem }
  .masthead h1 { font-size: 1.5rem }
  .masthead p { display: none }
  .masthead button span { position: absolute; width: 1px; overflow: hidden; clip-path: inset(50%) }
  .practice { grid-template-columns: minmax(0, 36rem); justify-content: center; gap: 0.75rem }
  .board { grid-area: auto }
  .panel { padding: 0; border: none }
}
