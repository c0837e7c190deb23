path {
  fill: none;
  stroke: var(--guide);
  stroke-linecap: round;
  stroke-linejoin: round;
  vector-effect: non-scaling-stroke;
}

.shade { fill: #1c0502; opacity: 0.26 }
.mirror { stroke-width: 2; stroke-dasharray: 10 7; opacity: 0.6 }
.seam { stroke-width: 1; opacity: 0.2 }
.arrow { stroke-width: 2.5 }
