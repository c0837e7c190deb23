// The marks on a kolam's wrong gaps, and the trails that lead to one of them from the shown
// portion.
import ./game
import ./grid { Point }
import ./kolam { Kolam }
import ./marking { Fault }
import ./review
import ./strokes
import ./symmetry { Method }

pub view Marks(drawn: Kolam) {
  live symmetry = game.puzzle.symmetry

  if review.acted_out is none and review.examined is some(gap) {
    if marking.fault_at(game.puzzle, drawn, gap) == :mix_up {
      <Trail
        class="mistaken"
        from={@symmetry.mistaken_source(gap)}
        to={gap}
        method={@symmetry.method.other()}
      />
    }
    <Trail class="intended" from={@symmetry.source(gap)} to={gap} method={@symmetry.method}/>
  }
  for gap in game.mistakes key gap {
    <g transform="translate({strokes.place(gap)})" class.examined={gap == review.examined}>
      <Mark fault={marking.fault_at(game.puzzle, drawn, gap)}/>
    </g>
  }
}

// The two faults differ in shape as well as in color.
pub view Mark(fault: Fault) {
  match fault {
    :mix_up => <circle class="mark mix-up" r="5.6"/>
    :slip => <rect class="mark slip" x="-5" y="-5" width="10" height="10" rx="1.5"/>
  }
}

view Trail(from: Point, to: Point, method: Method, ...g) {
  <g ...>
    <path class="trail" d={strokes.trail(from, to, method)}/>
    <circle class="source" transform="translate({strokes.place(from)})" r="5.6"/>
  </g>
}
