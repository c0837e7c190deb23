// A puzzle is a symmetric kolam that's fair to ask for.
import ./grid { Point }
import ./kolam { Kolam }
import ./symmetry { Method, Portion, Symmetry }

// Only this file can make a Puzzle, so these hold for every one that a learner sees.
pub type Puzzle { pub readonly symmetry: Symmetry, pub readonly target: Kolam }
  claim has_symmetry(@target, @symmetry)
  claim tells_apart(@target, @symmetry.portion)

  // Copies of the portion overlap on its edge, and agree there however each was moved.
  claim every point: Point {
    if @symmetry.portion.has_on_edge(point) {
      @target.at(point) == @target.at(@symmetry.portion.flip(point))
    }
  }

// Each of the symmetry's moves leaves the whole kolam looking the same.
pub spec fn has_symmetry(kolam: Kolam, symmetry: Symmetry) -> Bool {
  every move in symmetry.moves() {
    every point: Point { kolam.at(move.apply(point)) == kolam.at(point) }
  }
}

// Mirroring the shown portion and turning it give different answers in some hidden gap.
pub spec fn tells_apart(kolam: Kolam, portion: Portion) -> Bool {
  any gap in portion.hidden_gaps(kolam.grid) {
    kolam.at(Symmetry { portion, method: :mirroring }.source(gap))
      != kolam.at(Symmetry { portion, method: :turning }.source(gap))
  }
}

// The shown portion and the symmetry leave no freedom: a kolam that has both is the target.
pub proof fn has_one_answer(puzzle: Puzzle, answer: Kolam) {
  require has_symmetry(answer, puzzle.symmetry)
  require every point: Point {
    if puzzle.symmetry.portion.shows(point) { answer.at(point) == puzzle.target.at(point) }
  }

  claim every point: Point { answer.at(point) == puzzle.target.at(point) }
}

// What each symmetry means, in bare coordinates. This shares nothing with symmetry.stet, so a slip
// in its tables can't change the claim along with the code.
spec fn looks_like(kolam: Kolam, portion: Portion, method: Method) -> Bool {
  every point: Point {
    Point { x, y } = point
    here = kolam.at(point)
    match (portion, method) {
      (:half, :mirroring) => here == kolam.at(Point { x: -x, y })
      (:half, :turning) => here == kolam.at(Point { x: -x, y: -y })
      (:quarter, :mirroring) =>
        here == kolam.at(Point { x: -x, y }) and here == kolam.at(Point { x, y: -y })
      (:quarter, :turning) => here == kolam.at(Point { x: -y, y: x })
    }
  }
}

// A target has the symmetry that's stated, and never the other one as well.
pub proof fn looks_as_stated(puzzle: Puzzle, method: Method) {
  claim looks_like(puzzle.target, puzzle.symmetry.portion, method)
    == (method == puzzle.symmetry.method)
}

// Makes a puzzle from the shown portion of a sketch, or rejects it.
pub fn Puzzle.of(sketch: Kolam, symmetry: Symmetry) -> Puzzle? {
  spec portion = symmetry.portion
  claim (result is none) == not (has_even_edge(sketch, portion) and tells_apart(sketch, portion))
  claim if result is some(puzzle) {
    puzzle.symmetry == symmetry and puzzle.target.grid == sketch.grid and every point: Point {
      if portion.shows(point) { puzzle.target.at(point) == sketch.at(point) }
    }
  }

  if not has_even_edge(sketch, symmetry.portion) { return none }
  if telling_gaps(sketch, symmetry.portion).is_empty() { return none }
  Puzzle { symmetry, target: complete(sketch, symmetry) }
}

// Whether this point is a gap that the learner has to fill in.
pub fn Puzzle.hides(self, point: Point) -> Bool {
  claim result
    == (@target.grid.has_gap(point)
      and (point.x > 0 or (@symmetry.portion == :quarter and point.y > 0)))

  @target.grid.has_gap(point) and not @symmetry.portion.shows(point)
}

pub fn Puzzle.hidden_gaps(self) -> List<Point> { @symmetry.portion.hidden_gaps(@target.grid) }

// Copies a kolam's shown portion onto the rest of its grid.
pub fn complete(kolam: Kolam, symmetry: Symmetry) -> Kolam {
  claim result.grid == kolam.grid
  claim every point: Point { result.at(point) == kolam.at(symmetry.source(point)) }

  Kolam.where_crossing(kolam.grid, gap => kolam.at(symmetry.source(gap)) == :cross)
}

// The hidden gaps in which mirroring and turning the shown portion give different answers.
pub fn telling_gaps(kolam: Kolam, portion: Portion) -> List<Point> {
  claim result.is_empty() == not tells_apart(kolam, portion)

  mirrored = complete(kolam, Symmetry { portion, method: :mirroring })
  turned = complete(kolam, Symmetry { portion, method: :turning })
  portion.hidden_gaps(kolam.grid).filter(gap => mirrored.at(gap) != turned.at(gap))
}

// A turn lays one end of the portion's edge on the other, so the two ends have to agree. Mirrored
// puzzles keep to this too, so that either way of completing a portion gives a true pattern.
fn has_even_edge(kolam: Kolam, portion: Portion) -> Bool {
  kolam.grid.gaps().all(gap => {
    not portion.has_on_edge(gap) or kolam.at(gap) == kolam.at(portion.flip(gap))
  })
}
