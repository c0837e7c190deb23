// Compares a kolam that was handed in with its target, and works out what went wrong.
import ./grid { Point }
import ./kolam { Kolam }
import ./puzzle { Puzzle, complete }
import ./symmetry { Method, Move, Part, Symmetry }

// A mix-up is the choice that a mirror in place of a turn would give, or a turn in place of a
// mirror. A slip is wrong either way.
pub type Fault = mix_up | slip

// A part is swapped if all of it is what the other method gives.
pub type Verdict = right | swapped | flawed(mix_ups: Int, slips: Int)

// The gap holds what the other method would put there. In the far quarter, where the two methods
// agree, it holds what a mirror on the diagonal would.
spec fn is_as_if_mixed_up(puzzle: Puzzle, drawn: Kolam, gap: Point) -> Bool {
  other = Symmetry { ..puzzle.symmetry, method: puzzle.symmetry.method.other() }
  is_far = other.portion == :quarter and gap.x > 0 and gap.y > 0
  drawn.at(gap)
    == puzzle.target.at(if is_far { Point { x: -gap.y, y: -gap.x } } else { other.source(gap) })
}

spec fn is_mix_up(puzzle: Puzzle, drawn: Kolam, gap: Point) -> Bool {
  puzzle.hides(gap)
    and drawn.at(gap) != puzzle.target.at(gap)
    and is_as_if_mixed_up(puzzle, drawn, gap)
}

// The gaps that were chosen wrongly, in reading order.
pub fn mistakes(puzzle: Puzzle, drawn: Kolam) -> List<Point> {
  claim every gap: Point {
    result.has(gap) == (puzzle.hides(gap) and drawn.at(gap) != puzzle.target.at(gap))
  }

  puzzle.hidden_gaps().filter(gap => drawn.at(gap) != puzzle.target.at(gap))
}

// Why a gap that's wrong is wrong.
pub fn fault_at(puzzle: Puzzle, drawn: Kolam, gap: Point) -> Fault {
  claim if puzzle.hides(gap) { (result == :mix_up) == is_as_if_mixed_up(puzzle, drawn, gap) }

  if follows_other_method(puzzle, drawn, gap) { :mix_up } else { :slip }
}

pub fn verdict(puzzle: Puzzle, drawn: Kolam, part: Part) -> Verdict {
  spec in_part = puzzle.hidden_gaps().filter(gap => puzzle.symmetry.portion.part_at(gap) == part)
  spec missed = mistakes(puzzle, drawn).filter(gap => puzzle.symmetry.portion.part_at(gap) == part)
  claim (result == :right) == missed.is_empty()
  claim (result == :swapped)
    == (not missed.is_empty() and every gap in in_part { is_as_if_mixed_up(puzzle, drawn, gap) })
  claim if result is :flawed(mix_ups, slips) {
    mix_ups == missed.count(gap => is_as_if_mixed_up(puzzle, drawn, gap))
      and mix_ups + slips == missed.size
  }

  portion = puzzle.symmetry.portion
  gaps = puzzle.hidden_gaps().filter(gap => portion.part_at(gap) == part)
  wrong = mistakes(puzzle, drawn).filter(gap => portion.part_at(gap) == part)
  prove every gap in gaps {
    follows_other_method(puzzle, drawn, gap) == is_as_if_mixed_up(puzzle, drawn, gap)
  }

  if wrong.is_empty() { return :right }
  if gaps.all(gap => follows_other_method(puzzle, drawn, gap)) { return :swapped }

  mix_ups = wrong.count(gap => fault_at(puzzle, drawn, gap) == :mix_up)
  :flawed(mix_ups, wrong.size - mix_ups)
}

// Whether the other method was used for a whole half or quarter.
pub fn has_swapped_part(puzzle: Puzzle, drawn: Kolam) -> Bool {
  puzzle.symmetry.portion.parts().any(part => verdict(puzzle, drawn, part) == :swapped)
}

// The moves that copy the shown portion over a learner's kolam, to compare it with a method.
pub fn compared_moves(puzzle: Puzzle, drawn: Kolam, method: Method) -> List<Move> {
  // Wherever the other method lays a copy on a mix-up, it shows just what the learner chose.
  claim if method != puzzle.symmetry.method {
    every move in result {
      every from: Point {
        if puzzle.symmetry.portion.shows(from) and is_mix_up(puzzle, drawn, move.apply(from)) {
          puzzle.target.at(from) == drawn.at(move.apply(from))
        }
      }
    }
  }

  // Each part has the method's own move, unless it's the far quarter and has a mix-up to show.
  spec parts = puzzle.symmetry.portion.parts()
  spec has_far_mix_up = any gap: Point { gap.x > 0 and gap.y > 0 and is_mix_up(puzzle, drawn, gap) }
  claim result.size == parts.size and every i, part in parts {
    result[i]
      == if part == :bottom_right and method != puzzle.symmetry.method and has_far_mix_up {
        Move.flip_diagonal
      } else {
        part.move(method)
      }
  }

  portion = puzzle.symmetry.portion
  is_far_flipped = method != puzzle.symmetry.method and mistakes(puzzle, drawn).any(gap => {
    portion.part_at(gap) == :bottom_right and fault_at(puzzle, drawn, gap) == :mix_up
  })

  prove if portion == :quarter {
    is_far_flipped == (method != puzzle.symmetry.method and has_far_mix_up)
  }

  portion.parts().map(part => {
    if part == :bottom_right and is_far_flipped { :flip_diagonal } else { part.move(method) }
  })
}

fn follows_other_method(puzzle: Puzzle, drawn: Kolam, gap: Point) -> Bool {
  drawn.at(gap) == puzzle.target.at(puzzle.symmetry.mistaken_source(gap))
}

// Someone who carries out the stated symmetry faithfully is never marked wrong.
pub proof fn the_stated_method_passes(puzzle: Puzzle) {
  claim mistakes(puzzle, complete(puzzle.target, puzzle.symmetry)).is_empty()
}

// Someone who uses the other method throughout never passes, and each of their mistakes is put
// down to that.
pub proof fn the_other_method_is_caught(puzzle: Puzzle) {
  spec other = Symmetry { ..puzzle.symmetry, method: puzzle.symmetry.method.other() }
  spec drawn = complete(puzzle.target, other)
  claim not mistakes(puzzle, drawn).is_empty()
  claim every gap in mistakes(puzzle, drawn) { fault_at(puzzle, drawn, gap) == :mix_up }
}
