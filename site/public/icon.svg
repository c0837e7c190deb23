<svg xmlns="http://www.w3.org/2000/svg" viewBox="-32 -32 64 64">
  <rect x="-32" y="-32" width="64" height="64" rx="12" fill="#7d2a1a"/>
  <g fill="none" stroke="#fff8ec" stroke-width="3.4" stroke-linecap="round">
    <path d="M5-15A7.07 7.07 0 1 0-5-15L15 5A7.07 7.07 0 1 0 15-5L-5 15A7.07 7.07 0 1 0 5 15L-15-5A7.07 7.07 0 1 0-15 5Z"/>
    <path d="M0 0h0M0-20h0M20 0h0M0 20h0M-20 0h0"/>
  </g>
</svg>
