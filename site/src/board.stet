// The floor that the kolam is drawn on.
import ./copies { Copies }
import ./game
import ./gaps { GapButtons, MistakeButtons, ShownGaps }
import ./guides { Guides }
import ./marks { Marks }
import ./review
import ./sight
import ./strokes
import ./symmetry { Method }

pub view Board() {
  live grid = game.puzzle.target.grid

  <div
    id="board"
    class="board floor"
    data-stage={game.stage.name}
    class.finished={game.is_marked_finished}
    class.comparing={review.acted_out is not none}
  >
    <svg viewBox={strokes.view_box(@grid)} aria-hidden="true">
      <Guides symmetry={game.puzzle.symmetry} extent={strokes.extent(@grid)}/>
      if game.stage == :filling { <FillingLines/> } else { <DrawnLines/> }
      if review.acted_out is some(method) { <Comparison method={method}/> }
      <path class="dots" d={strokes.dots(@grid)}/>
      if game.stage == :marked and game.drawn is some(drawn) { <Marks drawn={drawn}/> }
    </svg>
    match game.stage {
      :filling => {
        <ShownGaps/>
        <GapButtons key={game.deal}/>
      }
      :drawing => {}
      :marked => <MistakeButtons/>
    }
  </div>
}

view FillingLines() {
  live target = game.puzzle.target

  <path class="flour rim" d={strokes.rim(@target.grid)}/>
  if sight.current != :gone {
    <path
      key={sight.fades_begun}
      class="flour shown"
      class.fading={sight.current == :fading}
      style.transition-duration="{if sight.current == :fading { sight.fade_pace.time.ms() } else { 250 }}ms"
      d={strokes.portion(@target, game.puzzle.symmetry.portion)}
    />
  }
  <path class="flour chosen" d={strokes.chosen(game.attempt)}/>
}

// The kolam that was handed in, right or wrong. Each loop is said to be 1 long, so that one
// animation of its dashes draws any of them.
view DrawnLines() {
  live paths = game.lines.map(line => strokes.whole_loop(line))

  <path class="color" d={@paths.join("")}/>
  <g class="drawn" style.animation-duration="{game.drawing_time.ms()}ms">
    for i, path in @paths key i {
      <path class="flour line" d={path} pathLength="1"/>
      if game.stage == :drawing { <path class="flour fingertip" d={path} pathLength="1"/> }
    }
  </g>
}

view Comparison(method: Method) {
  live shown = strokes.portion(game.puzzle.target, game.puzzle.symmetry.portion)

  <Copies moves={review.compared_moves} method={method}>
    <path class="flour copied" class.answer={method == game.puzzle.symmetry.method} d={@shown}/>
  </Copies>
  <path class="flour" d={@shown}/>
}
