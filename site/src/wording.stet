// What the page calls things.
import ./grid { Grid, Point }
import ./record { Grade }
import ./symmetry { Method, Portion, Symmetry }

pub fn title(symmetry: Symmetry) -> Str { describe(symmetry.portion, symmetry.method).0 }
pub fn instruction(symmetry: Symmetry) -> Str { describe(symmetry.portion, symmetry.method).1 }

table describe(portion: Portion, method: Method) -> (Str, Str) {
  :half    | :mirroring => ("Mirror", "Flip the left half over the dashed line, as if a mirror stood there.")
  :half    | :turning   => ("Half turn", "Swing the left half round the middle, until it's upside down on the right.")
  :quarter | :mirroring => ("Two mirrors", "Flip the top left quarter to the right. Then flip the whole top half down.")
  :quarter | :turning   => ("Quarter turn", "Swing the top left quarter round the middle, one corner at a time.")
}

pub table grade_name(grade: Grade) -> Str {
  :right    => "right"
  :helped   => "helped"
  :mixed_up => "mixed up"
  :slipped  => "slipped"
}

// Rows and columns of dots are counted from the top left, starting at one.
pub fn gap_name(grid: Grid, gap: Point) -> Text {
  row = (gap.y + grid.reach) / 2 + 1
  column = (gap.x + grid.reach) / 2 + 1
  if grid.has_gap_in_row(gap) {
    "Row {row}, between columns {column} and {column + 1}"
  } else {
    "Column {column}, between rows {row} and {row + 1}"
  }
}

expect gap_name(:small_square, Point { x: 1, y: -2 }) == "Row 1, between columns 2 and 3"
expect gap_name(:square, Point { x: -3, y: 2 }) == "Column 1, between rows 3 and 4"
