<svg xmlns="http://www.w3.org/2000/svg" width="240" height="240">
  <filter id="grain" x="0" y="0" width="1" height="1" color-interpolation-filters="sRGB">
    <feTurbulence type="fractalNoise" baseFrequency="0.75" numOctaves="2" stitchTiles="stitch"/>
    <feColorMatrix values="0 0 0 0 0.42  0 0 0 0 0.13  0 0 0 0 0.08  2.6 0 0 0 -1.3"/>
  </filter>
  <rect width="240" height="240" filter="url(#grain)"/>
</svg>
