// The dots that a kolam is drawn around, and the gaps between them.
//
// Everything is measured from the middle of the grid, with y growing downward. Neighboring dots are
// two apart, so the gap between them has whole coordinates too.

// This leaves room around the largest grid.
pub type Coordinate = Int where -9 <= it <= 9

pub data Point { x: Coordinate, y: Coordinate }

// A grid is a square of dots, whose corners may be cut off. No dot is further from the middle than
// `reach` along either axis, or than `span` along the two together.
pub table Grid  | reach: Coordinate | span: Int {
  small_square  | 2                 | 4
  small_diamond | 4                 | 4
  square        | 3                 | 6
  octagon       | 4                 | 6
  lozenge       | 5                 | 6
  diamond       | 6                 | 6
  large_octagon | 6                 | 8
}

fn Grid.has_dot_at(self, x: Int, y: Int) -> Bool {
  -@reach <= x <= @reach
    and -@reach <= y <= @reach
    and (x + @reach) % 2 == 0
    and (y + @reach) % 2 == 0
    and x.abs() + y.abs() <= @span
}

pub fn Grid.has_dot(self, point: Point) -> Bool { @has_dot_at(point.x, point.y) }

// Whether there are dots just to the left and to the right of this point.
pub fn Grid.has_gap_in_row(self, point: Point) -> Bool {
  @has_dot_at(point.x - 1, point.y) and @has_dot_at(point.x + 1, point.y)
}

fn Grid.has_gap_in_column(self, point: Point) -> Bool {
  @has_dot_at(point.x, point.y - 1) and @has_dot_at(point.x, point.y + 1)
}

pub fn Grid.has_gap(self, point: Point) -> Bool {
  @has_gap_in_row(point) or @has_gap_in_column(point)
}

// The dots, in reading order.
pub fn Grid.dots(self) -> List<Point> {
  claim every point: Point { result.has(point) == @has_dot(point) }

  @points().filter(point => @has_dot(point))
}

// The gaps, in reading order.
pub fn Grid.gaps(self) -> List<Point> {
  claim every point: Point { result.has(point) == @has_gap(point) }

  @points().filter(point => @has_gap(point))
}

fn Grid.points(self) -> List<Point> {
  claim every point: Point {
    if point.x.abs() <= @reach and point.y.abs() <= @reach { result.has(point) }
  }

  var points = List<Point>()
  for y in -@reach..=@reach {
    for x in -@reach..=@reach { points.push(Point { x, y }) }
  }

  points
}
