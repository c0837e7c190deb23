nav { display: grid; gap: 1rem; margin-top: 1rem }
header { display: flex; flex-wrap: wrap; gap: 0.1rem 1rem; align-items: baseline }
h2 { font-size: 1.4rem }

ul {
  display: grid;
  grid-template-columns: repeat(6, minmax(0, 1fr));
  gap: 1rem;
  margin: 0;
  padding: 0;
  list-style: none;
}

li { margin: 0 }
.tile { position: relative; display: grid; gap: 0.35rem; width: 100%; padding: 0; text-align: center }
.tile > svg { width: 100%; height: auto; border-radius: var(--radius); background: var(--floor) }
.tile:hover > svg { background: #943723 }
.tile[aria-current] { font-weight: 700 }
.tile[aria-current] > svg { outline: 3px solid #e98a15; outline-offset: 2px }

.flour { fill: var(--wash); fill-rule: evenodd; stroke-width: 1.7 }
.bare { opacity: 0.55 }

.award { position: absolute; top: -0.5rem; right: -0.5rem }
.flower { flex: none; width: 2rem; height: 2rem }
.petal { fill: var(--turmeric); stroke: #d9480f; stroke-width: 0.6 }

@media (width < 52rem) {
  ul { grid-template-columns: repeat(3, minmax(0, 1fr)); gap: 0.75rem }
}
