fn loop_sizes(kolam: Kolam) -> List<Int> { trace(kolam).map(line => Int(line.size)).sorted() }

test "where every line turns, each dot has a ring of its own" {
  expect loop_sizes(Kolam.where_crossing(:small_square, _ => false)) == List.filled(9, 4)
}

test "where every line crosses, a square has as many loops as rows" {
  expect loop_sizes(Kolam.where_crossing(:small_square, _ => true)) == [12, 12, 12]
  expect loop_sizes(Kolam.where_crossing(:square, _ => true)) == [16, 16, 16, 16]
}

test "one crossing joins two rings into a figure of eight" {
  kolam = Kolam.where_crossing(:small_square, gap => gap == Point { x: 1, y: 0 })
  expect loop_sizes(kolam) == [4, 4, 4, 4, 4, 4, 4, 8]
}

test "no piece of line is drawn twice" (grid: Grid, bits: u64) {
  gaps = grid.gaps()
  kolam = Kolam.where_crossing(grid, gap => (bits >> (gaps.find(gap) else 0)) % 2 == 1)
  expect loop_sizes(kolam).sum() == 4 * grid.dots().size
}
