// What the learner is looking into, once their kolam has been marked.
import ./game
import ./grid { Point }
import ./marking
import ./symmetry { Method, Move }

// The method that's being acted out over the learner's line, for them to compare.
pub var acted_out: Method? = none

pub live compared_moves: List<Move> = match (game.drawn, @acted_out) {
  (some(drawn), some(method)) => marking.compared_moves(game.puzzle, drawn, method)
  else => []
}

var picked_mistake: Point? = none

// The mistake that's being explained. Until one is picked, a mix-up has the most to teach.
pub live examined = @picked_mistake else first_to_explain()

fn first_to_explain() -> Point? {
  drawn = try game.drawn
  game.mistakes.min_by(gap => marking.fault_at(game.puzzle, drawn, gap) == :slip)
}

pub fn examine(gap: Point) {
  @picked_mistake = gap
  @acted_out = none
}

pub fn act_out(method: Method?) { @acted_out = method }

pub fn reset() {
  @picked_mistake = none
  @acted_out = none
}
