.mark, .source { fill: currentColor; fill-opacity: 0.2; stroke: currentColor; stroke-width: 0.8 }
.mix-up, .mistaken { color: var(--turmeric) }
.slip { color: var(--peacock) }
.intended { color: var(--leaf) }
.examined .mark { fill-opacity: 0.42; stroke-width: 1.3 }

.trail { fill: none; stroke: currentColor; stroke-width: 0.8; stroke-linecap: round }
.mistaken { stroke-dasharray: 0.01 1.6; stroke-linecap: round }
