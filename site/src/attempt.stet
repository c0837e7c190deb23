// What a learner has chosen so far in a puzzle.
import ./grid { Point }
import ./kolam { Choice, Kolam }
import ./puzzle { Puzzle }

pub type Attempt { pub readonly puzzle: Puzzle, pub readonly choices: Map<Point, Choice> }
  claim every gap, _ in @choices { @puzzle.hides(gap) }

// Of the choices that are given, only those in hidden gaps are kept.
pub fn Attempt.new(take puzzle: Puzzle, take choices: Map<Point, Choice> = Map()) -> Attempt {
  claim identical(result.puzzle, old puzzle)
  claim every gap: Point {
    result.choices.get(gap) == if result.puzzle.hides(gap) { (old choices).get(gap) } else { none }
  }

  choices.retain((gap, _) => puzzle.hides(gap))
  Attempt { puzzle, choices }
}

// Makes a choice in a hidden gap, or with none, clears it. No other place can be chosen in.
pub fn Attempt.choose(edit self, gap: Point, choice: Choice?) {
  claim identical(@puzzle, old @puzzle)
  claim @choices.get(gap) == if @puzzle.hides(gap) { choice } else { none }
  claim every other: Point {
    other == gap or @choices.get(other) == (old @choices).get(other)
  }

  if not @puzzle.hides(gap) { return }
  if choice is some(chosen) { @choices[gap] = chosen } else { @choices.swap_remove(gap) }
}

// The hidden gaps that have no choice yet, in reading order.
pub fn Attempt.open_gaps(self) -> List<Point> {
  claim every gap: Point {
    result.has(gap) == (@puzzle.hides(gap) and not @choices.has(gap))
  }

  @puzzle.hidden_gaps().filter(gap => not @choices.has(gap))
}

pub fn Attempt.cross_the_rest(edit self) {
  claim identical(@puzzle, old @puzzle)
  claim every gap: Point {
    if @puzzle.hides(gap) { @choices.get(gap) == ((old @choices).get(gap) else :cross) }
  }

  open = @open_gaps()
  for i, gap in open {
    invariant every other: Point {
      @choices.get(other)
        == if open[..i].has(other) { some(Choice.cross) } else { (old @choices).get(other) }
    }

    @choose(gap, :cross)
  }
}

// The shown portion joined to the learner's choices, once there's one in every hidden gap.
pub fn Attempt.full_kolam(self) -> Kolam? {
  claim (result is none) == any gap: Point { @puzzle.hides(gap) and not @choices.has(gap) }
  claim if result is some(kolam) {
    kolam.grid == @puzzle.target.grid and every gap: Point {
      if @puzzle.hides(gap) {
        @choices.get(gap) == kolam.at(gap)
      } else {
        kolam.at(gap) == @puzzle.target.at(gap)
      }
    }
  }

  if not @open_gaps().is_empty() { return none }
  target = @puzzle.target
  Kolam.where_crossing(target.grid, gap => (@choices.get(gap) else target.at(gap)) == :cross)
}
