h3 { font-size: 1.3rem; outline: none }

.parts { display: grid; grid-template-columns: auto 1fr; gap: 0.2rem 1rem; align-items: baseline; margin: 0 }
.parts dt { color: var(--muted-foreground) }
.parts dd { margin: 0; font-weight: 600 }

.explanation {
  display: grid;
  grid-template-columns: 2rem 1fr;
  gap: 0.75rem;
  align-items: start;
  padding: 0.75rem;
  border-radius: var(--radius);
  background: var(--well);
}

.explanation svg { border-radius: 6px; background: var(--floor) }

.segmented { width: 100% }
.segmented button { flex: 1 }

.praise { display: flex; gap: 0.6rem; align-items: center; font-weight: 600 }
.steady { font-weight: 600 }
.onward, .again { width: 100% }
