h2 { font-size: 1.5rem; outline: none }
.stack { --gap: 0.75rem; font-size: 0.95rem }
