// Invents puzzles. This only proposes sketches and chooses among the good ones, since it's
// `Puzzle.of` that decides what's fair.
import random
import ./grid { Grid, Point }
import ./kolam { Kolam }
import ./loops
import ./puzzle { Puzzle, telling_gaps }
import ./symmetry { Portion, Symmetry }

// A kolam looks woven when most of its lines cross.
const crossing_chance = 0.64

// More candidates would make handsomer patterns, but the same few would keep coming up.
const candidates = 16

// The same seed always gives the same puzzle. Links and saved kolams hold only their seeds, so
// lessons.tests fails if a change to this file changes what they show.
pub fn generate(grid: Grid, symmetry: Symmetry, seed: Int) -> Puzzle {
  claim result.symmetry == symmetry and result.target.grid == grid

  var rng = random.new(seed)
  var best = next_puzzle(edit rng, grid, symmetry)
  for _ in 1..candidates {
    candidate = next_puzzle(edit rng, grid, symmetry)
    if flaws(candidate) < flaws(best) { best = candidate }
  }

  best
}

fn next_puzzle(edit rng: random.Rng, grid: Grid, symmetry: Symmetry) -> Puzzle {
  claim result.symmetry == symmetry and result.target.grid == grid

  loop {
    if Puzzle.of(sketch(edit rng, grid, symmetry.portion), symmetry) is some(puzzle) {
      return puzzle
    }
  }
}

fn sketch(edit rng: random.Rng, grid: Grid, portion: Portion) -> Kolam {
  var crossings = Set<Point>()
  for gap in grid.gaps() {
    if rng.float() < crossing_chance { crossings.add(gap) }
  }

  // The edge's second half follows its first, or most sketches would be rejected.
  Kolam.where_crossing(grid, gap => {
    is_follower = portion.has_on_edge(gap) and gap.y >= 0
    crossings.has(if is_follower { portion.flip(gap) } else { gap })
  })
}

// The best kolams are made of a few long lines, and leave no dot alone in a ring. The best puzzles
// look quite different when they're mirrored and when they're turned.
fn flaws(puzzle: Puzzle) -> Int {
  (target, portion) = (puzzle.target, puzzle.symmetry.portion)
  lines = loops.trace(target)
  rings = lines.count(line => line.size == 4)
  is_subtle = 5 * telling_gaps(target, portion).size < portion.hidden_gaps(target.grid).size
  lines.size + 3 * rings + (if is_subtle { 3 } else { 0 })
}
