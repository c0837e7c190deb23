const middle_dot = Point { x: 0, y: 0 }

test "a turn bends round its dot, and a crossing runs straight into the gap" {
  expect piece(middle_dot, :right, :turn) == "M5 -5A7.07 7.07 0 0 1 5 5"
  expect piece(Point { x: 2, y: -2 }, :bottom, :cross) == "M25 -15L20 -10L15 -15"
}

test "a portion's drawing gives nothing of the rest away" (shown: Portion, grid: Grid) {
  woven = Kolam.where_crossing(grid, _ => true)
  woven_where_shown = Kolam.where_crossing(grid, gap => shown.shows(gap))
  expect portion(woven, shown) == portion(woven_where_shown, shown)
}

test "a portion has a stroke for each side of a dot that's in it" {
  woven = Kolam.where_crossing(:small_square, _ => true)
  expect portion(woven, :half).bytes.count(letter => letter == 'M') == 3 * 4 + 3 * 3
  expect portion(woven, :quarter).bytes.count(letter => letter == 'M') == 4 + 3 + 3 + 2
}

test "a figure of eight is one stroke, which bends one way and then the other" {
  kolam = Kolam.where_crossing(:small_square, gap => gap == Point { x: 1, y: 0 })
  eight = loops.trace(kolam).first_where(line => line.size == 8) else panic("there's one")
  expect whole_loop(eight).replace("A7.07 7.07 0 0", " bend")
    == "M-5 -5 bend 1 5 -5L10 0L15 5"
      + " bend 0 25 5 bend 0 25 -5 bend 0 15 -5L10 0L5 5 bend 1 -5 5 bend 1 -5 -5Z"
}
