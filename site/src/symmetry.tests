fn sources(portion: Portion, method: Method, points: [(Int, Int)]) -> List<(Int, Int)> {
  points.map(((x, y)) => {
    source = Symmetry { portion, method }.source(Point { x, y })
    (Int(source.x), Int(source.y))
  })
}

test "a mirror keeps a gap in its row, and a half turn carries it through the middle" {
  expect sources(:half, :mirroring, [(2, -1), (1, 2)]) == [(-2, -1), (-1, 2)]
  expect sources(:half, :turning, [(2, -1), (1, 2)]) == [(-2, 1), (-1, -2)]
}

test "each quarter leads back to the top left one" {
  points = [(2, -1), (2, 1), (-2, 1)]
  expect sources(:quarter, :mirroring, points) == [(-2, -1), (-2, -1), (-2, -1)]
  expect sources(:quarter, :turning, points) == [(-1, -2), (-2, -1), (-1, -2)]
}

test "the gaps on the portion's edge are shown" {
  expect Portion.half.hidden_gaps(:small_square).size == 5
  expect Portion.quarter.hidden_gaps(:small_square).size == 8
}
