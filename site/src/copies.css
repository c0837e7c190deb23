/* Each copy starts on top of the shown portion, and they leave it one after another. */
.copy { animation: leave 1.5s ease-in-out backwards; animation-delay: 0.3s }
.copy:nth-of-type(2) { animation-delay: 1.5s }
.copy:nth-of-type(3) { animation-delay: 2.7s }

[data-move="flip_across"] { scale: -1 1 }
[data-move="flip_down"] { scale: 1 -1 }
[data-move="quarter_right"] { rotate: 90deg }
[data-move="half_turn"][data-method="turning"] { rotate: 180deg }
[data-move="quarter_left"] { rotate: 270deg }

/* Two mirrors end where a half turn does, but get there by flipping twice. */
[data-move="half_turn"][data-method="mirroring"] { scale: -1 -1; animation-name: flip-twice }

/* This is a mirror that's tilted to stand on the diagonal. */
[data-move="flip_diagonal"] { transform: rotate(45deg) scaleX(-1) rotate(-45deg); animation-name: flip-diagonal }

@keyframes leave { from { scale: 1 1; rotate: 0deg } }
@keyframes flip-twice { from { scale: 1 1 } 50% { scale: -1 1 } }
@keyframes flip-diagonal { from { transform: rotate(45deg) scaleX(1) rotate(-45deg) } }

@media (prefers-reduced-motion) {
  .copy { animation: none }
}
