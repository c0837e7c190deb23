import ./symmetry { Method, Portion }

fn crossing_at(pairs: [(Int, Int)]) -> Kolam {
  Kolam.where_crossing(:small_square, gap => pairs.has((Int(gap.x), Int(gap.y))))
}

// In each of these puzzles, the only crossing that's shown is at (-1, -2).
fn verdicts(portion: Portion, method: Method, chosen: [(Int, Int)]) -> List<Verdict> {
  puzzle = Puzzle.of(crossing_at([(-1, -2)]), Symmetry { portion, method }) else panic("it's fair")
  portion.parts().map(part => verdict(puzzle, crossing_at(chosen), part))
}

test "a half is right by one method, and swapped by the other" {
  expect verdicts(:half, :turning, [(1, 2)]) == [:right]
  expect verdicts(:half, :turning, [(1, -2)]) == [:swapped]
  expect verdicts(:half, :mirroring, [(1, -2)]) == [:right]
  expect verdicts(:half, :mirroring, [(1, 2)]) == [:swapped]
}

test "a mistake that a mirror wouldn't make is only a slip" {
  expect verdicts(:half, :turning, [(1, 2), (1, 0)]) == [:flawed(0, 1)]
  expect verdicts(:half, :turning, [(1, 2), (1, -2)]) == [:flawed(1, 0)]
  expect verdicts(:half, :turning, [(1, -2), (1, 0)]) == [:flawed(2, 1)]
}

test "each quarter is judged by itself" {
  expect verdicts(:quarter, :turning, [(2, -1), (1, 2), (-2, 1)]) == [:right, :right, :right]
  expect verdicts(:quarter, :turning, [(2, -1), (1, 2), (-1, 2)]) == [:right, :right, :swapped]
  expect verdicts(:quarter, :turning, [(1, -2), (1, 2), (-1, 2)]) == [:swapped, :right, :swapped]
}

test "the far quarter is swapped if it mirrors a quarter that was turned" {
  expect verdicts(:quarter, :turning, [(2, -1), (2, 1), (-2, 1)]) == [:right, :swapped, :right]
}
