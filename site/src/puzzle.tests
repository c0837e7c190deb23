fn points(pairs: [(Int, Int)]) -> List<Point> { pairs.map(((x, y)) => Point { x, y }) }

fn sketch(crossings: [(Int, Int)]) -> Kolam {
  Kolam.where_crossing(:small_square, gap => points(crossings).has(gap))
}

fn crossings_of(crossings: [(Int, Int)], portion: Portion, method: Method) -> List<Point>? {
  target = (try Puzzle.of(sketch(crossings), Symmetry { portion, method })).target
  target.grid.gaps().filter(gap => target.at(gap) == :cross)
}

test "one crossing is copied to the place that each symmetry says" {
  expect crossings_of([(-1, -2)], :half, :mirroring) == points([(-1, -2), (1, -2)])
  expect crossings_of([(-1, -2)], :half, :turning) == points([(-1, -2), (1, 2)])
  expect crossings_of([(-1, -2)], :quarter, :mirroring)
    == points([(-1, -2), (1, -2), (-1, 2), (1, 2)])
  expect crossings_of([(-1, -2)], :quarter, :turning)
    == points([(-1, -2), (2, -1), (-2, 1), (1, 2)])
}

test "a portion is rejected if mirroring and turning it agree" (method: Method) {
  expect crossings_of([], :half, method) is none
  expect crossings_of([(-1, -2), (-1, 2)], :half, method) is none
  expect crossings_of([(-1, -2), (-2, -1)], :quarter, method) is none
}

test "a portion is rejected if the ends of its edge disagree" (method: Method) {
  expect crossings_of([(-1, -2), (0, -1)], :half, method) is none
  expect crossings_of([(-1, -2), (0, -1), (0, 1)], :half, method) is not none
  expect crossings_of([(-1, -2), (0, -1)], :quarter, method) is none
  expect crossings_of([(-1, -2), (0, -1), (-1, 0)], :quarter, method) is not none
}
