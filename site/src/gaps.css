.gap {
  position: absolute;
  z-index: 1;
  aspect-ratio: 1;
  height: auto;
  min-width: 0;
  min-height: 0;
  padding: 0;
  border: none;
  border-radius: 0;
  outline: none;
  background: none;
  transform: translate(-50%, -50%) rotate(45deg);
  cursor: pointer;
  touch-action: manipulation;
  -webkit-tap-highlight-color: transparent;
}

.gap::before, .gap::after {
  content: "";
  position: absolute;
  transition: opacity 0.15s, background 0.15s;
}

/* A disc lights up under the pointer or the focus, and a small diamond marks a gap that's still open. */
.gap::before { inset: 10%; border-radius: 50% }

/* On a phone's largest grid, a smaller diamond would look like a dot. */
.gap::after { inset: min(39%, 50% - 5.5px); border: 2px solid var(--turmeric); border-radius: 2px; opacity: 0 }
.gap[data-state="open"]::after { background: #ffc53d30; opacity: 0.9 }
.gap:focus-visible::before { outline: 2px solid var(--flour); background: #fff2 }

@media (hover: hover) {
  .gap:hover::before { background: #fff2 }
}
