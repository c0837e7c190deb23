.board {
  aspect-ratio: 1;
  border-radius: 14px;
  box-shadow: 0 18px 40px -22px #3a0d04;
  user-select: none;
}

/* The whole line has to fit on the screen. Until it's drawn, big gaps to press matter more. */
.board:not([data-stage="filling"]) { width: min(100%, 100svh - 0.5rem); margin-inline: auto }

svg { display: block; width: 100% }
.rim { opacity: 0.13 }
.shown { transition: opacity linear }
.shown.fading { opacity: 0 }

/* Each fade has a new element, which starts at full strength. */
@starting-style {
  .shown.fading { opacity: 1 }
}

[data-stage="drawing"] .drawn path { animation: linear both; animation-duration: inherit }
[data-stage="drawing"] .drawn .line { stroke-dasharray: 1 2; animation-name: draw }

[data-stage="drawing"] .drawn .fingertip {
  stroke: var(--turmeric);
  stroke-width: 3;
  stroke-dasharray: 0 2;
  animation-name: lead;
}

@keyframes draw { from { stroke-dashoffset: 1 } }
@keyframes lead { to { stroke-dashoffset: -1 } }

/* A right answer is colored in. The even-odd rule fills just the cells that hold a dot. */
.color { fill: var(--wash); fill-rule: evenodd; opacity: 0 }
.finished .color { opacity: 1; transition: opacity 1.2s }
.finished:not(.comparing) :global(.guides) { opacity: 0; transition: opacity 1.2s }

.copied { stroke: var(--turmeric) }
.copied.answer { stroke: var(--leaf) }
.comparing .drawn { opacity: 0.35 }
.comparing :global(.mark) { fill: none; stroke-width: 0.4 }
.comparing .color { opacity: 0; transition: none }
