// Turns kolams into SVG path data.
//
// Halfway between two sides of a dot, a line always runs at 45 degrees. Every stroke starts and
// ends at such a place, so strokes join smoothly whatever is chosen in the gaps.
import ./attempt { Attempt }
import ./grid { Grid, Point }
import ./kolam { Choice, Kolam }
import ./loops { Arc, Side }
import ./symmetry { Method, Portion }

// A step on the grid is this long in a drawing.
pub const unit = 10

const bend = "A7.07 7.07 0 0"

pub fn place(point: Point) -> Text { "{point.x * unit} {point.y * unit}" }

// How far a grid's drawing reaches from its middle, with a margin round the lines.
pub fn extent(grid: Grid) -> Int { (grid.reach + 1) * unit * 7 / 6 }

pub fn view_box(grid: Grid) -> Text {
  "{-extent(grid)} {-extent(grid)} {2 * extent(grid)} {2 * extent(grid)}"
}

// Each dot is a stroke of no length, which a round cap makes into a disc.
pub fn dots(grid: Grid) -> Text { grid.dots().map(dot => "M{place(dot)}h0").join("") }

// The lines of the portion that's shown, and the whole rim of each dot on its edge.
pub fn portion(kolam: Kolam, shown: Portion) -> Text {
  pieces(kolam.grid, (dot, beside) => {
    is_shown = shown.shows(if kolam.grid.has_gap(beside) { beside } else { dot })
    if is_shown { kolam.at(beside) } else { none }
  })
}

// The lines in the gaps that have been chosen. Once a dot has no open gap, its rim is drawn too.
pub fn chosen(attempt: Attempt) -> Text {
  grid = attempt.puzzle.target.grid
  open = attempt.open_gaps()
  pieces(grid, (dot, beside) => {
    if grid.has_gap(beside) or attempt.puzzle.symmetry.portion.shows(dot) {
      attempt.choices.get(beside)
    } else if Side.all.any(side => open.has(side.of(dot))) {
      none
    } else {
      :turn
    }
  })
}

// The turns round the outside, which every kolam on this grid has.
pub fn rim(grid: Grid) -> Text {
  pieces(grid, (_, beside) => if grid.has_gap(beside) { none } else { :turn })
}

pub fn whole_kolam(kolam: Kolam) -> Text {
  loops.trace(kolam).map(line => whole_loop(line)).join("")
}

// One closed loop, as a single stroke that can be drawn from start to finish.
pub fn whole_loop(line: [Arc]) -> Text {
  var path = "M{middle(line[0])}"
  for i, arc in line {
    next = line[(i + 1) % line.size]
    if next.dot == arc.dot {
      path.add("{bend} {if arc.is_clockwise { 1 } else { 0 }} {middle(next)}")
    } else {
      path.add("L{place(arc.toward.of(arc.dot))}L{middle(next)}")
    }
  }

  path + "Z"
}

// The way that a gap travels: straight across a mirror, or round the middle in a turn.
pub fn trail(from: Point, to: Point, method: Method) -> Text {
  if method == :mirroring { return "M{place(from)}L{place(to)}" }
  radius = (F64(to.x * to.x + to.y * to.y).sqrt() * F64(unit)).to_fixed(2)
  sweep = if from.x * to.y >= from.y * to.x { 1 } else { 0 }
  "M{place(from)}A{radius} {radius} 0 0 {sweep} {place(to)}"
}

// The lines beside each dot, wherever `choice_at` gives a choice for that dot and a point beside
// it.
fn pieces(grid: Grid, choice_at: fn(Point, Point) -> Choice?) -> Text {
  var path = ""
  for dot in grid.dots() {
    for side in Side.all {
      choice = choice_at(dot, side.of(dot)) else continue
      path.add(piece(dot, side, choice))
    }
  }

  path
}

// Of a crossing, this draws the half that's nearer to the dot.
fn piece(dot: Point, side: Side, choice: Choice) -> Text {
  start = middle(Arc { dot, toward: side, is_clockwise: true })
  end = middle(Arc { dot, toward: side, is_clockwise: false })
  match choice {
    :cross => "M{start}L{place(side.of(dot))}L{end}"
    :turn => "M{start}{bend} 1 {end}"
  }
}

fn middle(arc: Arc) -> Text {
  from = arc.reversed().toward
  x = arc.dot.x * unit + (from.dx + arc.toward.dx) * unit / 2
  y = arc.dot.y * unit + (from.dy + arc.toward.dy) * unit / 2
  "{x} {y}"
}
