import ./generator
import ./symmetry { Symmetry }

fn small_attempt() -> Attempt {
  Attempt(generator.generate(:small_square, Symmetry { portion: :half, method: :turning }, 1))
}

test "an attempt is full only while every hidden gap has a choice" {
  var attempt = small_attempt()
  for gap in attempt.open_gaps() {
    expect attempt.full_kolam() is none
    attempt.choose(gap, attempt.puzzle.target.at(gap))
  }

  expect attempt.full_kolam() == attempt.puzzle.target
  attempt.choose(Point { x: 1, y: 0 }, none)
  expect attempt.full_kolam() is none
}

test "the shown portion, the dots and the rim can't be chosen in" {
  var attempt = small_attempt()
  for (x, y) in [(-1, 0), (0, 1), (2, 0), (3, 0)] { attempt.choose(Point { x, y }, :cross) }
  expect attempt.choices.is_empty()
}

test "crossing the rest keeps the turns that were chosen" {
  var attempt = small_attempt()
  attempt.choose(Point { x: 1, y: 0 }, :turn)
  attempt.cross_the_rest()
  expect attempt.puzzle.hidden_gaps().filter_map(gap => attempt.choices.get(gap))
    == [:cross, :cross, :turn, :cross, :cross]
}
