// The floor that the kolam is drawn on.
import ./puzzle { Puzzle }
import ./strokes
import ./guides { Guides }

pub view Board(puzzle: Puzzle) {
  live grid = puzzle.target.grid

  <div class="board floor">
    <svg viewBox={strokes.view_box(@grid)} aria-hidden="true">
      <Guides symmetry={puzzle.symmetry} extent={strokes.extent(@grid)}/>
      <path class="dots" d={strokes.dots(@grid)}/>
      <path class="flour shown" d={strokes.portion(puzzle.target, puzzle.symmetry.portion)}/>
    </svg>
  </div>
}
