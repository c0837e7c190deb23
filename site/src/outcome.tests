// Handing in, mending, and comparing a kolam with the answer.
import test_tabs { BrowserTab, css }
import ./learner {
  Way, caption, crosses, fill, gap, hand_in, hidden_gaps, main_button, open_lesson, path,
  shows_one_flower, solve,
}

with test_tabs

test "every lesson is solved by doing what its title says to the portion that's drawn" {
  set_time_limit(120s)
  tab = open_lesson(each(1..=12))
  solve(tab)
  expect tab.is_visible("The kolam is complete.")
}

test "the line can't be drawn while a gap is open" {
  tab = open_lesson(1)
  for (x, y) in hidden_gaps(tab) {
    expect tab.is_disabled("Draw the line")
    tab.click(gap(x, y))
  }

  expect tab.is_enabled("Draw the line")
}

test "the line that's drawn is the learner's own, even where it's wrong" {
  tab = open_lesson(7)
  gaps = hidden_gaps(tab)
  crossed = fill(tab, :mirror)
  hand_in(tab)
  drawing = path(tab, ".color")
  expect gaps.filter(((x, y)) => crosses(drawing, x, y)) == crossed
}

test "mending opens only the gaps that were wrong" {
  tab = open_lesson(1)
  _ = fill(tab, :mirror)
  tab.click(gap(2, 1))
  hand_in(tab)
  expect tab.is_visible("1 gap to mend")
  tab.click("Mend it")
  expect tab.is_visible("1 of 5 gaps left") and tab.attribute(gap(2, 1), "data-state") == "open"
  expect tab.is_disabled("Undo") and tab.is_focused(gap(2, 1))
}

test "a kolam that had to be mended leads to another like it, and one that didn't leads on" {
  tab = open_lesson(2)
  shown = path(tab, ".shown")
  grade = each("right", "helped", "mixed up", "slipped")
  _ = fill(tab, if grade == "mixed up" { :mirror } else { :half_turn })
  if grade == "helped" { tab.click("Look again") }
  if grade == "slipped" { tab.click(gap(1, 0)) }
  hand_in(tab)
  if grade is "right" | "helped" {
    expect main_button(tab) == "Go on to lesson 3" and not tab.is_visible("Try another like it")
    return
  }

  expect main_button(tab) == "Mend it"
  tab.click("Mend it")
  solve(tab)
  expect main_button(tab) == "Try another like it"
  (button, lesson) = each(("Try another like it", 2), ("Go on to lesson 3", 3))
  tab.click(button)
  expect caption(tab) == "Lesson {lesson} of 12" and path(tab, ".shown") != shown
  solve(tab)
  expect main_button(tab) == "Go on to lesson {lesson + 1}"
}

test "the answer and the other method can each be acted out over the learner's line" {
  tab = open_lesson(6)
  shown = path(tab, ".shown")
  _ = fill(tab, :two_mirrors)
  hand_in(tab)
  expect tab.count(css(".board .copy")) == 0

  tab.click("The answer")
  expect path(tab, "[data-move=quarter_right] .answer") == shown
  tab.click("If mirrored")
  expect path(tab, "[data-move=flip_down] path") == shown
  expect tab.count(css(".board [data-move=quarter_right], .board .answer")) == 0

  tab.click("Mend it")
  expect tab.count(css(".board .copy")) == 0
}

// The shown gap that a copy with this move lays on (x, y). test/styles.py checks that it does.
fn carried_to(move: Str, x: Int, y: Int) -> (Int, Int) {
  match move {
    "flip_across" => (-x, y)
    "flip_down" => (x, -y)
    "flip_diagonal" => (-y, -x)
    "quarter_right" => (y, -x)
    "half_turn" => (-x, -y)
    "quarter_left" => (-y, x)
    else => panic("no move is called {move}")
  }
}

// Those of the gaps in which the comparison's lines cross.
fn compared_crossings(tab: BrowserTab, gaps: [(Int, Int)]) -> List<(Int, Int)> {
  copies = List.filled_by(tab.count(css(".board .copy")), i => {
    selector = ".copy:nth-of-type({i + 1})"
    move = tab.attribute(css(".board {selector}"), "data-move") else panic("it has no move")
    (move, path(tab, "{selector} path"))
  })

  gaps.filter(((x, y)) => copies.any(((move, drawing)) => {
    (from_x, from_y) = carried_to(move, x, y)
    crosses(drawing, from_x, from_y)
  }))
}

fn speaks_of_far_quarter(tab: BrowserTab) -> Bool {
  tab.texts(css(".outcome > .muted"))[0]
    .ends_with(" under them. The bottom right has one mirror and one turn.")
}

test "a mix-up in the far quarter is acted out as it was made, and the answer stays as it is" {
  (lesson, stated, other, button, verdict) = each(
    (6, Way.quarter_turn, Way.two_mirrors, "If mirrored", "All mirrored, not turned"),
    (5, :two_mirrors, :quarter_turn, "If turned", "All turned, not mirrored"),
  )
  tab = open_lesson(lesson)
  (shown, gaps) = (path(tab, ".shown"), hidden_gaps(tab))
  right = fill(tab, stated)
  tab.click("Column 4, between rows 3 and 4: turn")
  tab.click("Row 4, between columns 3 and 4: cross")
  hand_in(tab)
  expect tab.count(css(".board .mix-up")) == 2 and tab.count(css(".board .slip")) == 0
  expect tab.texts(css(".parts dd")) == ["Correct", verdict, "Correct"]

  tab.click(button)
  expect compared_crossings(tab, [(3, 2), (2, 3)]) == [(3, 2)] and speaks_of_far_quarter(tab)
  near = gaps.filter(((x, y)) => x <= 0 or y <= 0)
  expect compared_crossings(tab, near) == near.filter(((x, y)) => {
    (from_x, from_y) = other.source(x, y)
    crosses(shown, from_x, from_y)
  })

  tab.click("The answer")
  expect compared_crossings(tab, [(3, 2), (2, 3)]) == [(2, 3)] and not speaks_of_far_quarter(tab)
  expect compared_crossings(tab, gaps) == right
}

test "someone who mirrors throughout sees their own kolam in every gap of the comparison" {
  tab = open_lesson(9, pattern: 42)
  gaps = hidden_gaps(tab)
  crossed = fill(tab, :two_mirrors)
  hand_in(tab)
  expect tab.texts(css(".parts dd"))[1] == "Correct"
  tab.click("If mirrored")
  expect compared_crossings(tab, gaps) == crossed and not speaks_of_far_quarter(tab)
}

test "a slip in the far quarter leaves the comparison alone" {
  tab = open_lesson(6)
  _ = fill(tab, :quarter_turn)
  tab.click(gap(2, 1))
  hand_in(tab)
  expect tab.texts(css(".parts dd")) == ["Correct", "1 slip", "Correct"]
  tab.click("If mirrored")
  expect compared_crossings(tab, [(3, 2), (2, 3)]) == [(2, 3)] and not speaks_of_far_quarter(tab)
}

test "the README's example is finished with a flower" {
  tab = open_lesson(2)
  for state in ["open", "cross"] { tab.click("Row 3, between columns 2 and 3: {state}") }
  tab.click("Cross the rest")
  hand_in(tab)
  expect tab.is_visible("The kolam is complete.") and shows_one_flower(tab)
  expect tab.is_visible("One unbroken line goes round all 9 dots.")
}
