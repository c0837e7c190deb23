// The four symmetries, and how each carries the shown portion onto the rest of a grid.
import ./grid { Grid, Point }

// The shown portion is the left half or the top left quarter, with the lines that bound it.
pub type Portion = half | quarter
pub type Method = mirroring | turning
pub data Symmetry { portion: Portion, method: Method }

pub type Move = flip_across | flip_down | flip_diagonal | quarter_right | half_turn | quarter_left

// A copy of the shown portion, which the learner has to fill in.
pub table Part | by_mirroring: Move | by_turning: Move {
  right_half   | :flip_across       | :half_turn
  top_right    | :flip_across       | :quarter_right
  bottom_right | :half_turn         | :half_turn
  bottom_left  | :flip_down         | :quarter_left
}

pub fn Move.apply(self, point: Point) -> Point {
  Point { x, y } = point
  match self {
    :flip_across => Point { x: -x, y }
    :flip_down => Point { x, y: -y }
    :flip_diagonal => Point { x: -y, y: -x }
    :quarter_right => Point { x: -y, y: x }
    :half_turn => Point { x: -x, y: -y }
    :quarter_left => Point { x: y, y: -x }
  }
}

fn Move.inverse(self) -> Move {
  match self {
    :quarter_right => :quarter_left
    :quarter_left => :quarter_right
    else => self
  }
}

pub fn Method.other(self) -> Method {
  if self == :mirroring { :turning } else { :mirroring }
}

// The move that carries the shown portion onto this part.
pub fn Part.move(self, method: Method) -> Move {
  if method == :mirroring { @by_mirroring } else { @by_turning }
}

pub fn Portion.parts(self) -> List<Part> {
  match self {
    :half => [:right_half]
    :quarter => [:top_right, :bottom_right, :bottom_left]
  }
}

pub fn Portion.shows(self, point: Point) -> Bool {
  point.x <= 0 and (self == :half or point.y <= 0)
}

// Whether a shown point lies on a line that the portion shares with its copies.
pub fn Portion.has_on_edge(self, point: Point) -> Bool {
  @shows(point) and (point.x == 0 or (self == :quarter and point.y == 0))
}

// Flips the portion over onto itself. This is all that separates mirroring it from turning it.
pub fn Portion.flip(self, point: Point) -> Point {
  match self {
    :half => Point { x: point.x, y: -point.y }
    :quarter => Point { x: point.y, y: point.x }
  }
}

// The part that a point lies in, which is none if the point is shown.
pub fn Portion.part_at(self, point: Point) -> Part? {
  claim (result is none) == @shows(point)
  claim if result is some(part) { @parts().has(part) }
  claim if self == :quarter {
    (result == :top_right) == (point.x > 0 and point.y <= 0)
      and (result == :bottom_left) == (point.x <= 0 and point.y > 0)
  }

  if @shows(point) { return none }
  if self == :half { return :right_half }
  if point.y <= 0 { :top_right } else if point.x <= 0 { :bottom_left } else { :bottom_right }
}

// The gaps that the learner has to fill in, in reading order.
pub fn Portion.hidden_gaps(self, grid: Grid) -> List<Point> {
  claim every point: Point {
    result.has(point) == (grid.has_gap(point) and not @shows(point))
  }

  grid.gaps().filter(gap => not @shows(gap))
}

// The moves that leave a pattern with this symmetry looking the same.
pub fn Symmetry.moves(self) -> List<Move> { @portion.parts().map(part => part.move(@method)) }

// The shown point that this point is a copy of.
pub fn Symmetry.source(self, point: Point) -> Point {
  claim @portion.shows(result)
  claim if @portion.shows(point) {
    result == point
  } else {
    any move in @moves() { move.apply(result) == point }
  }

  claim every grid: Grid { grid.has_gap(result) == grid.has_gap(point) }

  part = @portion.part_at(point) else return point
  part.move(@method).inverse().apply(point)
}

// The shown point that would be copied here by someone who mirrored in place of a turn, or turned
// in place of a mirror. Doing that twice gets the far quarter right, so there it's for doing it
// once.
pub fn Symmetry.mistaken_source(self, point: Point) -> Point {
  claim if @portion.part_at(point) is some(part) and part != :bottom_right {
    part.move(@method.other()).apply(result) == point
  }

  claim if @portion.part_at(point) == :bottom_right { result == Point { x: -point.y, y: -point.x } }
  claim @portion.shows(result)

  @portion.flip(@source(point))
}

// Whether a move mirrors or turns is told from what it does to the corner of a clock face that
// runs from twelve to three. A turn leaves that running clockwise, and a mirror reverses it.
spec fn keeps_clockwise(move: Move) -> Bool {
  twelve = move.apply(Point { x: 0, y: -1 })
  three = move.apply(Point { x: 1, y: 0 })
  twelve.x * three.y - twelve.y * three.x > 0
}

// Turning never mirrors anything. Mirroring always does, except that the far quarter is mirrored
// twice, which undoes it.
claim every part: Part {
  keeps_clockwise(part.move(:turning))
    and keeps_clockwise(part.move(:mirroring)) == (part == :bottom_right)
}
