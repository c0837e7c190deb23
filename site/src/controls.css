.choices { display: flex; flex-wrap: wrap; gap: 0.5rem 1rem; margin: 0; padding: 0; list-style: none }
.choices li { display: flex; flex: 1; gap: 0.6rem; align-items: center; margin: 0; white-space: nowrap }
.choices div { font-size: 0.9rem; font-weight: 600; line-height: 1.25 }
.choices small { display: block; color: var(--muted-foreground); font-size: 1em; font-weight: 400 }
.choices svg { flex: none; width: 3.75rem; border-radius: 8px; background: var(--floor) }

.tools { display: grid; grid-template-columns: 1fr 1fr; gap: 0.5rem }
.tools button { min-height: 2.5rem }
.gaps-left { width: 100%; max-width: none }
.gaps-left progress { width: 100% }

.fading {
  display: grid;
  gap: 0.6rem;
  padding: 0.85rem;
  border: 1px solid var(--border);
  border-radius: var(--radius);
}

.fading p { min-height: 2lh }
.next-pace:empty { position: absolute }
.fading .segmented, .fading button { flex: 1 }

@media (width < 52rem) {
  .choices { column-gap: 0.5rem }
  .choices svg { width: 2.75rem }
  .tools button { padding-inline: 0.5rem; font-size: 0.9rem }
}
