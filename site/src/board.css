.board {
  aspect-ratio: 1;
  border-radius: 14px;
  box-shadow: 0 18px 40px -22px #3a0d04;
  user-select: none;
}

svg { display: block; width: 100% }
.rim { opacity: 0.13 }
