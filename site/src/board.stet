// The floor that the kolam is drawn on.
import ./game
import ./gaps { GapButtons }
import ./guides { Guides }
import ./strokes

pub view Board() {
  live grid = game.puzzle.target.grid
  live symmetry = game.puzzle.symmetry

  <div class="board floor">
    <svg viewBox={strokes.view_box(@grid)} aria-hidden="true">
      <Guides symmetry={@symmetry} extent={strokes.extent(@grid)}/>
      <path class="dots" d={strokes.dots(@grid)}/>
      <path class="flour rim" d={strokes.rim(@grid)}/>
      <path class="flour shown" d={strokes.portion(game.puzzle.target, @symmetry.portion)}/>
      <path class="flour chosen" d={strokes.chosen(game.attempt)}/>
    </svg>
    <GapButtons/>
  </div>
}
