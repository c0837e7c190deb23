// A kolam is a grid, with a choice in each gap of whether the lines cross there or turn.
import ./grid { Grid, Point }

pub type Choice = cross | turn

pub type Kolam { pub readonly grid: Grid, crossings: Set<Point> }
  claim every point in @crossings { @grid.has_gap(point) }

// Makes the kolam whose lines cross in just those gaps for which `crosses` is true.
pub fn Kolam.where_crossing(grid: Grid, crosses: pure fn(Point) -> Bool) -> Kolam {
  claim result.grid == grid
  claim every point: Point {
    (result.at(point) == :cross) == (grid.has_gap(point) and crosses(point))
  }

  Kolam { grid, crossings: Set.of(grid.gaps().filter(gap => crosses(gap))) }
}

// What the lines do beside a dot. On the rim there's no other line to cross, so they always turn.
pub fn Kolam.at(self, point: Point) -> Choice {
  if @crossings.has(point) { :cross } else { :turn }
}
