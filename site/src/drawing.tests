// The time between a hand-in and its verdict: what's held back, and what leaving then does.
import test_tabs { BrowserTab, css, wait }
import ./learner {
  fill, gap, hand_in, kolam_on_tile, open_lesson, path, row, rows, solve, tile, untried,
}

with test_tabs

fn tally(tab: BrowserTab) -> Text { tab.texts(css(".tally"))[0].cut_text(" lessons").0 }

// The tally, and the second tile's name and kolam.
fn doorstep(tab: BrowserTab) -> (Text, Text, Text?) {
  (tally(tab), tab.name_of(tile(2)), kolam_on_tile(tab, 2))
}

test "the verdict waits for the line, unless that's skipped" {
  tab = open_lesson(1)
  _ = fill(tab, :mirror)
  tab.click("Draw the line")
  wait(1s)
  expect tab.count(css(".fingertip")) > 0 and not tab.is_visible("The kolam is complete.")
  tab.click("Skip to the end")
  expect tab.count(css(".fingertip")) == 0 and tab.is_visible("The kolam is complete.")
}

test "someone who asks for less motion gets the whole line at once" {
  tab = open_lesson(1)
  tab.set_reduced_motion(true)
  _ = fill(tab, :mirror)
  tab.click("Draw the line")
  expect tab.is_visible("The kolam is complete.")
}

test "nothing gives the verdict away in the tab that's drawing, though another tab has it" {
  (tab, other) = (open_lesson(2), open_lesson(1))

  // The lesson may have an earlier kolam, which stays on its tile until the drawing ends.
  if each(false, true) {
    tab.right_click(gap(1, 2))
    tab.click("Look again")
    solve(tab)
    tab.visit("/?lesson=2&pattern=2")
  }

  _ = fill(tab, :half_turn)
  before = doorstep(tab)
  tab.click("Draw the line")
  tab.press("d")
  wait(1s)
  expect doorstep(tab) == before and tab.count(css(".board.finished")) == 0
  expect other.name_of(tile(2)) == "Lesson 2: Half turn, finished with a flower"

  if each(false, true) { tab.click("Skip to the end") } else { wait(5s) }
  expect doorstep(tab) == doorstep(other) and doorstep(tab) != before
  expect tab.count(css(".board.finished")) == 1
}

test "while a line is drawn, the record holds still, whatever another tab hands in" {
  (tab, other) = (open_lesson(1), open_lesson(2))
  for pattern in 2..=3 {
    solve(tab)
    tab.visit("/?lesson=1&pattern={pattern}")
  }

  _ = fill(tab, :mirror)
  _ = fill(other, :mirror)
  tab.click("Draw the line")
  other.click("Draw the line")
  wait(1s)
  expect rows(tab) == ["right, right", untried, untried, untried]
  if each(false, true) { tab.click("Skip to the end") } else { wait(5s) }
  expect rows(tab) == ["right, right, right, Steady", "mixed up", untried, untried]
}

test "a right kolam and its flower outlast a reload while its line is drawn" {
  tab = open_lesson(2)
  _ = fill(tab, :half_turn)
  tab.click("Draw the line")
  wait(500ms)
  expect tally(tab) == "0 of 12" and tab.count(css("nav .flour, nav .flower")) == 0

  tab.reload()
  expect tally(tab) == "1 of 12" and tab.count(css("nav li:nth-child(2) .flour")) == 1
  expect tab.name_of(tile(2)) == "Lesson 2: Half turn, finished with a flower"
  expect not tab.is_visible("One in progress")
}

test "a tile that's pressed while a right kolam is drawn keeps it, and asks nothing" {
  tab = open_lesson(2)
  _ = fill(tab, :half_turn)
  tab.click("Draw the line")
  wait(500ms)
  tab.click(tile(3))
  expect not tab.is_visible("Sweep this kolam away?") and tab.is_visible("Lesson 3 of 12")
  expect tab.count(css("nav li:nth-child(2) .flour")) == 1
  expect tab.name_of(tile(2)) == "Lesson 2: Half turn, finished with a flower"
}

test "asking for a new pattern while a wrong kolam is drawn marks it, and asks first" {
  tab = open_lesson(2)
  _ = fill(tab, :mirror)
  tab.click("Draw the line")
  wait(500ms)
  tab.click("New pattern")
  expect tab.is_visible("Sweep this kolam away?")
  tab.click("Keep going")
  expect tab.is_visible("You used a mirror in place of a turn.") and tally(tab) == "0 of 12"
}

test "a wrong kolam comes back filled in after a reload while it's drawn, with no flower to earn" {
  tab = open_lesson(2)
  _ = fill(tab, :mirror)
  chosen = path(tab, ".chosen")
  tab.click("Draw the line")
  wait(500ms)
  tab.reload()
  expect tab.is_visible("Every gap is filled.") and path(tab, ".chosen") == chosen
  expect tally(tab) == "0 of 12"

  tab.click(gap(1, -2))
  tab.click(gap(1, 2))
  hand_in(tab)
  expect tab.name_of(tile(2)) == "Lesson 2: Half turn, finished"
}

type Answer = right | right_at_second_look | wrong
type Exit = reload | close | follow_link | press_tile | new_pattern | practice

test "however and whenever the learner leaves, the doorstep and record have what they handed in" {
  set_time_limit(120s)
  (answer, exit, delay) = (each(Answer.all), each(Exit.all), each(0s, 2s, 6s))
  tab = open_lesson(2)
  _ = fill(tab, if answer == :wrong { :mirror } else { :half_turn })
  if answer == :right_at_second_look { tab.click("Look again") }
  tab.click("Draw the line")
  wait(delay)
  match exit {
    :reload => tab.reload()
    :close => tab.close()
    :follow_link => tab.visit("/?lesson=1&pattern=1")
    :press_tile => tab.click(tile(1))
    :new_pattern => tab.click("New pattern")
    :practice => tab.click("Practice")
  }

  if answer == :wrong and exit is :press_tile | :new_pattern | :practice {
    tab.click("Sweep it away")
  }

  state = match (answer, exit) {
    (:right, _) => ", finished with a flower"
    (:right_at_second_look, _) => ", finished"
    (:wrong, :press_tile | :new_pattern | :practice) => ""
    (:wrong, _) => ", one in progress"
  }

  later = open_lesson(1)
  expect later.name_of(tile(2)) == "Lesson 2: Half turn{state}"
  expect row(later, :half_turn) == ["right", "helped", "mixed up"][Int(answer)]
}

test "leaving while the line is being drawn doesn't mark the next pattern" {
  tab = open_lesson(2)
  is_right = each(false, true)
  _ = fill(tab, if is_right { :half_turn } else { :mirror })
  tab.click("Draw the line")
  tab.click(tile(6))
  if not is_right { tab.click("Sweep it away") }
  wait(10s)
  expect tab.is_visible("16 of 16 gaps left") and tab.name_of(tile(6)) == "Lesson 6: Quarter turn"
  expect tab.count(css("nav .flour")) == if is_right { 1 } else { 0 }
}
