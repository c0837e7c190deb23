import random
import ./lessons { Pattern }

const middle_dot = Point { x: 0, y: 0 }

test "a turn bends round its dot, and a crossing runs straight into the gap" {
  expect piece(middle_dot, :right, :turn) == "M5 -5A7.07 7.07 0 0 1 5 5"
  expect piece(Point { x: 2, y: -2 }, :bottom, :cross) == "M25 -15L20 -10L15 -15"
}

test "a portion's drawing gives nothing of the rest away" (shown: Portion, grid: Grid) {
  woven = Kolam.where_crossing(grid, _ => true)
  woven_where_shown = Kolam.where_crossing(grid, gap => shown.shows(gap))
  expect portion(woven, shown) == portion(woven_where_shown, shown)
}

test "a portion has a stroke for each side of a dot that's in it" {
  woven = Kolam.where_crossing(:small_square, _ => true)
  expect portion(woven, :half).bytes.count(letter => letter == 'M') == 3 * 4 + 3 * 3
  expect portion(woven, :quarter).bytes.count(letter => letter == 'M') == 4 + 3 + 3 + 2
}

test "a figure of eight is one stroke, which bends one way and then the other" {
  kolam = Kolam.where_crossing(:small_square, gap => gap == Point { x: 1, y: 0 })
  eight = loops.trace(kolam).first_where(line => line.size == 8) else panic("there's one")
  expect whole_loop(eight).replace("A7.07 7.07 0 0", " bend")
    == "M-5 -5 bend 1 5 -5L10 0L15 5"
      + " bend 0 25 5 bend 0 25 -5 bend 0 15 -5L10 0L5 5 bend 1 -5 5 bend 1 -5 -5Z"
}

type Spot = (Int, Int)

// A stroke is the same whichever end it's drawn from.
fn straight(one: Spot, other: Spot) -> Text {
  (from, to) = if one < other { (one, other) } else { (other, one) }
  "line from {from.0} {from.1} to {to.0} {to.1}"
}

fn clockwise(from: Spot, to: Spot) -> Text { "bend from {from.0} {from.1} to {to.0} {to.1}" }

// What a browser would draw for this path data.
fn strokes_in(path: Str) -> List<Text> {
  spaced =
    path.replace("M", ";M ").replace("L", ";L ").replace("A7.07 7.07 0 0", ";A").replace("Z", ";Z")
  var drawn = List<Text>(), start = (0, 0), at = (0, 0)
  for command in spaced.split(';') {
    if command.is_empty() { continue }
    words = command.words().list()
    match (words[0], words[1..].filter_map(word => word.to_int())) {
      ("M", [x, y]) => start = (x, y)
      ("L", [x, y]) => drawn.push(straight(at, (x, y)))
      ("A", [1, x, y]) => drawn.push(clockwise(at, (x, y)))
      ("A", [0, x, y]) => drawn.push(clockwise((x, y), at))
      ("Z", []) => expect at == start
      else => panic("no stroke is written as {command}")
    }

    if words[1..].filter_map(word => word.to_int()) is [.., x, y] { at = (x, y) }
  }

  drawn.sorted()
}

// What should be drawn, by the places beside each dot for which `choice_at` gives a choice.
fn strokes_for(grid: Grid, choice_at: fn(Point, Point) -> Choice?) -> List<Text> {
  var wanted = List<Text>()
  for dot in grid.dots() {
    for (dx, dy) in [(0, -1), (1, 0), (0, 1), (-1, 0)] {
      (x, y) = (10 * Int(dot.x), 10 * Int(dot.y))
      before = (x + 5 * (dx + dy), y + 5 * (dy - dx))
      after = (x + 5 * (dx - dy), y + 5 * (dy + dx))
      beside = (x + 10 * dx, y + 10 * dy)
      match choice_at(dot, Point { x: dot.x + dx, y: dot.y + dy }) else continue {
        :turn => wanted.push(clockwise(before, after))
        :cross => wanted.extend([straight(before, beside), straight(beside, after)])
      }
    }
  }

  wanted.sorted()
}

fn any_kolam(grid: Grid, seed: Int) -> Kolam {
  var rng = random.new(seed)
  crossings = rng.sample(grid.gaps(), rng.below(grid.gaps().size + 1))
  Kolam.where_crossing(grid, gap => crossings.has(gap))
}

test "a whole kolam's path closes each loop, and draws every stroke just once" (
  grid: Grid,
  seed: Int,
) {
  kolam = any_kolam(grid, seed)
  expect strokes_in(whole_kolam(kolam)) == strokes_for(grid, (_, beside) => kolam.at(beside))
}

test "a portion's path draws every shown gap and its own rim, and no more" (
  grid: Grid,
  shown: Portion,
  seed: Int,
) {
  kolam = any_kolam(grid, seed)
  expect strokes_in(portion(kolam, shown)) == strokes_for(grid, (dot, beside) => {
    owner = if grid.has_gap(beside) { beside } else { dot }
    if owner.x <= 0 and (shown == :half or owner.y <= 0) { kolam.at(beside) } else { none }
  })
}

test "the learner's path has their choices, and joins the portion to make their kolam" (
  pattern: Pattern,
  seed: Int,
) {
  var attempt = Attempt(pattern.puzzle())
  (target, shown) = (copy attempt.puzzle.target, attempt.puzzle.symmetry.portion)
  choices = any_kolam(target.grid, seed)
  rim_strokes = strokes_in(rim(target.grid))
  for i, gap in attempt.open_gaps() {
    if i % 8 == 0 {
      expect strokes_in(chosen(attempt)).filter(stroke => not rim_strokes.has(stroke))
        == strokes_for(target.grid, (_, beside) => attempt.choices.get(beside))
    }

    attempt.choose(gap, choices.at(gap))
  }

  full = attempt.full_kolam() else panic("every gap has a choice")
  expect strokes_in(portion(target, shown) + chosen(attempt)) == strokes_in(whole_kolam(full))
}

test "each dot is drawn in its place" {
  expect dots(:small_square)
    == "M-20 -20h0M0 -20h0M20 -20h0M-20 0h0M0 0h0M20 0h0M-20 20h0M0 20h0M20 20h0"
}
