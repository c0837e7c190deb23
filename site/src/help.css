h2 { font-size: 1.5rem; outline: none }
.stack { --gap: 0.75rem; font-size: 0.95rem }
.help { width: 44rem; max-width: calc(100vw - 1.5rem) }
ol { display: grid; gap: 0.4rem }

.sheets {
  display: grid;
  grid-template-columns: repeat(auto-fit, minmax(15rem, 1fr));
  gap: 0 2rem;
  align-items: start;
}

.sheets :global(dl) { margin: 0 }
