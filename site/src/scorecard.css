.record { display: grid; gap: 0.75rem; max-width: 41rem; margin-top: 1rem }
header { display: flex; gap: 1rem; align-items: center; justify-content: space-between }
header button { min-height: 2.5rem }
h2 { margin: 0; font-size: 1.4rem }
p { margin: 0; font-weight: 600 }

dl { display: block; margin: 0; border-top: 1px solid var(--border) }

dl > div {
  display: grid;
  grid-template-columns: 7.25rem 1fr;
  align-items: center;
  min-height: 2.75rem;
  padding-block: 0.25rem;
  border-bottom: 1px solid var(--border);
}

dt { color: inherit; font-size: 1rem; font-weight: 600 }
dd { display: flex; flex-wrap: wrap; gap: 0.25rem 0.75rem; align-items: center; margin: 0 }
ol, ul { display: flex; flex-wrap: wrap; gap: 0.25rem; margin: 0; padding: 0; list-style: none }
li { display: flex; gap: 0.4rem; align-items: center; margin: 0 }
.key { column-gap: 0.9rem; font-size: 0.9rem }

.shape {
  display: grid;
  place-items: center;
  width: 1.75rem;
  height: 1.75rem;
  border-radius: 6px;
  background: var(--floor);
  forced-color-adjust: none;
}

.shape :global(svg) { width: 68%; height: 68%; stroke-width: 2.5 }
.key .shape { width: 1.35rem; height: 1.35rem }
[data-grade="right"] { color: var(--leaf) }
[data-grade="helped"] { color: var(--flour) }
[data-grade="mixed_up"] { color: var(--turmeric) }
[data-grade="slipped"] { color: var(--peacock) }
