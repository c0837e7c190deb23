.brief { display: grid; grid-template-columns: 7rem 1fr; gap: 1rem; align-items: center }
h2 { margin-block: 0.1rem 0.25rem; font-size: 1.75rem; outline: none }

.example {
  display: block;
  height: auto;
  padding: 0;
  border-radius: var(--radius);
  background: var(--floor);
}

svg { display: block; width: 100%; height: auto }
.original { color: var(--flour) }
.copied { color: var(--turmeric) }
.bird { fill: currentColor; stroke-width: 1.8; stroke-linecap: round; stroke-linejoin: round }
.legs { fill: none; stroke: currentColor }
.details { fill: none; stroke: #69200f; stroke-width: 2.2 }

@media (width < 52rem) {
  .brief { grid-template-columns: 4.75rem 1fr; gap: 0.75rem }
  h2 { margin: 0; font-size: 1.3rem }
  p { font-size: 0.9rem; line-height: 1.3 }
}
