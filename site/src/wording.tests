// The words are part of what settles the answer, so these take the page at its word.
import test_tabs { BrowserTab, css }
import ./learner { Way, crosses, fill, gap, hand_in, hidden_gaps, open_lesson, path }

with test_tabs

fn way_described(instruction: Str) -> Way {
  match instruction {
    "Flip the left half over the dashed line, as if a mirror stood there." => :mirror
    "Swing the left half round the middle, until it's upside down on the right." => :half_turn
    "Flip the top left quarter to the right. Then flip the whole top half down." => :two_mirrors
    "Swing the top left quarter round the middle, one corner at a time." => :quarter_turn
    else => panic("a learner wouldn't know how to: {instruction}")
  }
}

test "every lesson is solved by following its instruction, and its tile has its title" {
  set_time_limit(120s)
  lesson = each(1..=12)
  tab = open_lesson(lesson)
  title = tab.texts(css(".brief h2"))[0]
  expect tab.texts(css("nav [aria-current]")) == ["{lesson}. {title}"]

  _ = fill(tab, way_described(tab.texts(css(".brief p"))[0]))
  hand_in(tab)
  expect tab.is_visible("The kolam is complete.")
}

// The places that a move of this name could carry a gap to.
fn destinations(move: Str, from: (Int, Int)) -> List<(Int, Int)> {
  (x, y) = from
  match move {
    "A mirror" => [(-x, y), (x, -y)]
    "A quarter turn" => [(-y, x), (y, -x)]
    "A half turn" | "Mirroring twice" => [(-x, -y)]
    "A mirror on the diagonal" | "A mirror and then a quarter turn" => [(-y, -x)]
    else => panic("no move is called {move}")
  }
}

// The gap that a trail's ring is drawn round.
fn ringed(tab: BrowserTab, trail: Str) -> (Int, Int) {
  transform = tab.attribute(css(".board {trail} .source"), "transform") else panic("it has none")
  numbers = transform.replace("translate(", "").replace(")", "").words().list()
  [x, y] = numbers.filter_map(number => number.to_int()) else panic("it isn't a place")
  (x / 10, y / 10)
}

fn choice_at(drawing: Str, place: (Int, Int)) -> Str {
  if crosses(drawing, place.0, place.1) { "cross" } else { "turn" }
}

test "each move that explains a mistake really carries its ringed gap there" {
  set_time_limit(120s)
  (lesson, way, right_moves, wrong_moves) = each(
    (1, Way.mirror, "A mirror", "A half turn"),
    (2, :half_turn, "A half turn", "A mirror"),
    (
      5,
      :two_mirrors,
      "A mirror, Mirroring twice",
      "A mirror and then a quarter turn, A quarter turn",
    ),
    (6, :quarter_turn, "A half turn, A quarter turn", "A mirror, A mirror on the diagonal"),
  )
  tab = open_lesson(lesson)
  (shown, gaps) = (path(tab, ".shown"), hidden_gaps(tab))
  for (x, y) in gaps {
    is_crossing = choice_at(shown, way.source(x, y)) == "cross"
    if is_crossing { tab.right_click(gap(x, y)) } else { tab.click(gap(x, y)) }
  }

  hand_in(tab)
  is_mirrored = way is :mirror | :two_mirrors
  var rights = Set<Text>(), wrongs = Set<Text>()
  for (x, y) in gaps {
    tab.click(gap(x, y))
    explanation = tab.texts(css(".explanation p"))[0]
    (right, green) = (explanation.cut_text(" carries").0, ringed(tab, ".intended"))
    expect not gaps.has(green) and destinations(right, green).has((x, y))
    expect path(tab, ".intended .trail").contains("L") == is_mirrored
    rights.add(right)

    wanted = choice_at(shown, way.source(x, y))
    expect choice_at(shown, green) == wanted
    opening = "{right} carries the green gap here, so the lines should {wanted}. "
    rest = explanation.strip_prefix(opening) else panic("it says: {explanation}")
    chosen = if wanted == "cross" { "turn" } else { "cross" }
    if tab.count(css(".board .mistaken")) == 0 {
      expect rest == "Yours {chosen}." and tab.count(css(".examined rect.slip")) == 1
      expect tab.count(css(".explanation rect.slip")) == 1
      continue
    }

    (wrong, dotted) = (rest.cut_text(" would").0, ringed(tab, ".mistaken"))
    expect rest == "{wrong} would carry the dotted one here, where they {chosen}, as yours do."
    expect not gaps.has(dotted) and destinations(wrong, dotted).has((x, y))
    expect choice_at(shown, dotted) == chosen
    expect path(tab, ".mistaken .trail").contains("L") == not is_mirrored
    expect tab.count(css(".examined circle.mix-up, .explanation circle.mix-up")) == 2
    wrongs.add(wrong)
  }

  expect listed(rights) == right_moves
  expect listed(wrongs) == wrong_moves
}

fn listed(moves: Set<Text>) -> Text {
  var list = List<Text>()
  for move in moves { list.push(move) }
  list.sorted().join(", ")
}

test "each comparison is named for its method and its color" {
  (lesson, stated, other) = each((1, "mirrored", "turned"), (2, "turned", "mirrored"))
  tab = open_lesson(lesson)
  tab.click("Cross the rest")
  hand_in(tab)
  for (button, color, method) in [
    ("The answer", "green", stated),
    ("If {other}", "yellow", other),
  ] {
    tab.click(button)
    expect tab.texts(css(".outcome [aria-pressed=true]")) == [button]
    expect tab.is_visible(
      "The {color} lines are the shown part, {method}. Your own lie faintly under them."
    )
  }

  tab.click("Yours")
  expect tab.count(css(".board .copy")) == 0 and tab.count(css(".explanation")) == 1
}

test "the key to the two choices draws each beside its own words" {
  tab = open_lesson(1)
  expect tab.texts(css(".choices li"))
    == ["Press a gap once and the lines cross.", "Press it again and they turn."]
  bends =
    [1, 2].map(n => tab.attribute(css(".choices li:nth-child({n}) .flour"), "d")?.contains("A"))
  expect bends == [some(false), some(true)]
}

test "the help tells the two marks apart as the board does" {
  tab = open_lesson(1)
  tab.click("How to play")
  expect tab.has_text(
    css("dialog"),
    "A yellow ring marks a gap that looks mirrored where it should",
  )
  expect tab.has_text(css("dialog"), "A blue square marks any other slip.")
}

test "the help explains each word in the record, and practice" {
  tab = open_lesson(1)
  words = tab.texts(css(".key li")) + ["Steady", "Keep practicing"]
  tab.click("How to play")
  expect tab.texts(css("dialog h3")) == ["Your record", "Practice", "Keys"]
  for word in words { expect tab.has_text(css("dialog"), "“{word}”") }
}

test "the help says what starting over does, and what it costs" {
  tab = open_lesson(1)
  tab.click("How to play")
  expect tab.has_text(css("dialog"), "“Start over” sweeps your choices away")
  expect tab.has_text(css("dialog"), "that go can't earn a flower.")
}
