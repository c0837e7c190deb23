fn dots_in_rows(grid: Grid) -> Text {
  var counts = Map<Int, Int>()
  for dot in grid.dots() { counts.get_or_insert(dot.y, 0) += 1 }
  counts.values().map(count => "{count}").join("-")
}

test "each grid has the rows of dots that it's known by" {
  expect Grid.all.map(dots_in_rows) == [
    "3-3-3", "1-3-5-3-1", "4-4-4-4", "3-5-5-5-3", "2-4-6-6-4-2", "1-3-5-7-5-3-1", "3-5-7-7-7-5-3",
  ]
}

test "there is one gap for each pair of neighboring dots" {
  expect Grid.all.map(grid => grid.gaps().size) == [12, 16, 24, 32, 36, 36, 60]
}

test "there is no gap at a dot, between four dots, or beyond the rim" {
  expect Grid.small_square.has_gap(Point { x: 1, y: 0 })
  for (x, y) in [(0, 0), (1, 1), (3, 0)] { expect not Grid.small_square.has_gap(Point { x, y }) }
}
