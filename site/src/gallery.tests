import test_tabs { BrowserTab, css, open_tab, wait }
import ./learner {
  fill, gap, hand_in, is_fading, kolam_on_tile, open_lesson, path, row, shows_one_flower, solve,
  tile,
}

with test_tabs

fn tally(tab: BrowserTab) -> Text { tab.texts(css(".tally"))[0].cut_text(" lessons").0 }

// The tally, and the second tile's name and kolam.
fn doorstep(tab: BrowserTab) -> (Text, Text, Text?) {
  (tally(tab), tab.name_of(tile(2)), kolam_on_tile(tab, 2))
}

test "a finished kolam goes on its lesson's tile, and stays there" {
  tab = open_lesson(2)
  solve(tab)
  drawing = path(tab, ".color")
  tab.visit("/")
  expect tab.attribute(css("nav .flour"), "d") == drawing
  expect tab.name_of(tile(2)) == "Lesson 2: Half turn, finished with a flower"
  expect tab.texts(css(".tally"))[0].starts_with("1 of 12 lessons finished.")
}

test "a change of pace in either tab is saved at once, and is no second look" {
  (tab, other) = (open_lesson(2), open_lesson(1))
  tab.right_click(gap(1, 2))
  wait(30s)
  pace = each("Quickly", "At once")
  if each(false, true) { tab.click(pace) } else { other.click(pace) }
  wait(2s)
  for either in [tab, other] { expect either.attribute(pace, "aria-pressed") == "true" }
  expect is_fading(tab)
  solve(tab)
  expect tab.name_of(tile(2)) == "Lesson 2: Half turn, finished with a flower"
  expect shows_one_flower(tab)
}

test "a kolam that can be copied from its tile is never dealt" {
  tab = open_lesson(2)
  on_doorstep = path(tab, ".shown")
  solve(tab)
  for _ in 0..40 {
    tab.click("New pattern")
    expect path(tab, ".shown") != on_doorstep
  }
}

test "the next lesson starts afresh" {
  tab = open_tab("/")
  _ = fill(tab, :mirror)
  hand_in(tab)
  tab.click("Go on to lesson 2")
  wait(1m)
  expect tab.is_visible("Lesson 2 of 12") and tab.is_visible("5 of 5 gaps left")
  expect tab.is_disabled("Undo") and tab.count(css(".board .shown")) == 1
}

test "the last lesson leads back to the first one that's unfinished" {
  tab = open_lesson(12)
  solve(tab)
  expect tab.is_visible("Go on to lesson 1")
}

test "unfinished work is only swept away after asking" {
  tab = open_lesson(2)
  tab.click(gap(1, 0))
  tab.click(tile(6))
  tab.click("Keep going")
  expect tab.is_visible("4 of 5 gaps left")
  tab.click(tile(6))
  tab.click("Sweep it away")
  expect tab.is_visible("16 of 16 gaps left") and tab.attribute(tile(6), "aria-current") == "step"
}

test "a right kolam and its flower outlast a reload while its line is drawn" {
  tab = open_lesson(2)
  _ = fill(tab, :half_turn)
  tab.click("Draw the line")
  wait(500ms)
  expect tally(tab) == "0 of 12" and tab.count(css("nav .flour, nav .flower")) == 0

  tab.reload()
  expect tally(tab) == "1 of 12" and tab.count(css("nav li:nth-child(2) .flour")) == 1
  expect tab.name_of(tile(2)) == "Lesson 2: Half turn, finished with a flower"
  expect not tab.is_visible("One in progress")
}

test "a tile that's pressed while a right kolam is drawn keeps it, and asks nothing" {
  tab = open_lesson(2)
  _ = fill(tab, :half_turn)
  tab.click("Draw the line")
  wait(500ms)
  tab.click(tile(3))
  expect not tab.is_visible("Sweep this kolam away?") and tab.is_visible("Lesson 3 of 12")
  expect tab.count(css("nav li:nth-child(2) .flour")) == 1
  expect tab.name_of(tile(2)) == "Lesson 2: Half turn, finished with a flower"
}

test "asking for a new pattern while a wrong kolam is drawn marks it, and asks first" {
  tab = open_lesson(2)
  _ = fill(tab, :mirror)
  tab.click("Draw the line")
  wait(500ms)
  tab.click("New pattern")
  expect tab.is_visible("Sweep this kolam away?")
  tab.click("Keep going")
  expect tab.is_visible("You used a mirror in place of a turn.") and tally(tab) == "0 of 12"
}

test "a wrong kolam comes back filled in after a reload while it's drawn, with no flower to earn" {
  tab = open_lesson(2)
  _ = fill(tab, :mirror)
  chosen = path(tab, ".chosen")
  tab.click("Draw the line")
  wait(500ms)
  tab.reload()
  expect tab.is_visible("Every gap is filled.") and path(tab, ".chosen") == chosen
  expect tally(tab) == "0 of 12"

  tab.click(gap(1, -2))
  tab.click(gap(1, 2))
  hand_in(tab)
  expect tab.name_of(tile(2)) == "Lesson 2: Half turn, finished"
}

type Answer = right | right_at_second_look | wrong
type Exit = reload | close | follow_link | press_tile | new_pattern | practice

test "however and whenever the learner leaves, the doorstep and record have what they handed in" {
  set_time_limit(120s)
  (answer, exit, delay) = (each(Answer.all), each(Exit.all), each(0s, 2s, 6s))
  tab = open_lesson(2)
  _ = fill(tab, if answer == :wrong { :mirror } else { :half_turn })
  if answer == :right_at_second_look { tab.click("Look again") }
  tab.click("Draw the line")
  wait(delay)
  match exit {
    :reload => tab.reload()
    :close => tab.close()
    :follow_link => tab.visit("/?lesson=1&pattern=1")
    :press_tile => tab.click(tile(1))
    :new_pattern => tab.click("New pattern")
    :practice => tab.click("Practice")
  }

  if answer == :wrong and exit is :press_tile | :new_pattern | :practice {
    tab.click("Sweep it away")
  }

  state = match (answer, exit) {
    (:right, _) => ", finished with a flower"
    (:right_at_second_look, _) => ", finished"
    (:wrong, :press_tile | :new_pattern | :practice) => ""
    (:wrong, _) => ", one in progress"
  }

  later = open_lesson(1)
  expect later.name_of(tile(2)) == "Lesson 2: Half turn{state}"
  expect row(later, :half_turn) == ["right", "helped", "mixed up"][Int(answer)]
}

test "leaving while the line is being drawn doesn't mark the next pattern" {
  tab = open_lesson(2)
  is_right = each(false, true)
  _ = fill(tab, if is_right { :half_turn } else { :mirror })
  tab.click("Draw the line")
  tab.click(tile(6))
  if not is_right { tab.click("Sweep it away") }
  wait(10s)
  expect tab.is_visible("16 of 16 gaps left") and tab.name_of(tile(6)) == "Lesson 6: Quarter turn"
  expect tab.count(css("nav .flour")) == if is_right { 1 } else { 0 }
}

test "nothing gives the verdict away in the tab that's drawing, though another tab has it" {
  (tab, other) = (open_lesson(2), open_lesson(1))

  // The lesson may have an earlier kolam, which stays on its tile until the drawing ends.
  if each(false, true) {
    tab.right_click(gap(1, 2))
    tab.click("Look again")
    solve(tab)
    tab.visit("/?lesson=2&pattern=2")
  }

  _ = fill(tab, :half_turn)
  before = doorstep(tab)
  tab.click("Draw the line")
  tab.press("d")
  wait(1s)
  expect doorstep(tab) == before and tab.count(css(".solved")) == 0
  expect other.name_of(tile(2)) == "Lesson 2: Half turn, finished with a flower"

  if each(false, true) { tab.click("Skip to the end") } else { wait(5s) }
  expect doorstep(tab) == doorstep(other) and doorstep(tab) != before
  expect tab.count(css(".solved")) == 1
}

test "a kolam is only recorded once, so it never takes back its tile from a newer one" {
  (older, newer) = (open_lesson(2), open_lesson(2, pattern: 2))
  _ = fill(older, :half_turn)
  _ = fill(newer, :half_turn)
  older.click("Draw the line")
  newer.click("Draw the line")
  wait(100ms)
  older.press("d")
  wait(6s)
  older.press("d")
  expect path(older, ".color") != path(newer, ".color")
  expect older.attribute(css("nav .flour"), "d") == path(newer, ".color")
}

test "two tabs add to the same doorstep" {
  (one, other) = (open_lesson(2), open_lesson(4))
  _ = fill(one, :half_turn)
  _ = fill(other, :half_turn)
  one.click("Draw the line")
  other.click("Draw the line")
  wait(6s)
  expect one.count(css("nav .flour")) == 2 and other.count(css("nav .flour")) == 2
}

test "on a phone, opening a lesson brings its board into view" {
  tab = open_lesson(2)
  tab.resize(360, 640)
  solve(tab)
  tab.click(each(tile(12), "Go on to lesson 3", "Practice"))
  wait(1s)
  board = tab.bounding_box(css(".board"))
  expect board.y > 0.0 and board.y + board.height < 640.0
  expect tab.is_focused(css("#symmetry"))
  expect not tab.overflows_horizontally(css("html"))
}
