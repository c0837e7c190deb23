import test_tabs { css, wait }
import ./learner { gap, hidden_gaps, open_lesson }

with test_tabs

test "a kolam can be read from its list and finished by the keys alone" {
  tab = open_lesson(2)
  expect tab.texts(css(".board li")) == [
    "Row 1, between columns 1 and 2: turn",
    "Column 1, between rows 1 and 2: cross",
    "Column 2, between rows 1 and 2: turn",
    "Row 2, between columns 1 and 2: cross",
    "Column 1, between rows 2 and 3: cross",
    "Column 2, between rows 2 and 3: turn",
    "Row 3, between columns 1 and 2: cross",
  ]

  tab.focus(gap(1, -2))
  for key in ["x", "x", "x", "x", "t", "d"] { tab.press(key) }
  wait(6s)
  expect tab.is_visible("The kolam is complete.")
}

test "the list of shown gaps fades with the drawing" {
  tab = open_lesson(2)
  tab.press("r")
  wait(40s)
  expect tab.count(css(".board li")) == 0
  tab.press("l")
  expect tab.count(css(".board li")) == 7
}

test "Right visits every gap, and Down keeps to a column" {
  tab = open_lesson(6)
  tab.focus(gap(2, -3))
  for (x, y) in hidden_gaps(tab) {
    expect tab.is_focused(gap(x, y)) and tab.attribute(gap(x, y), "tabindex") == "0"
    tab.press("right")
  }

  tab.press("up")
  expect tab.is_focused(gap(2, 1))
  tab.press("down")
  expect tab.is_focused(gap(2, 3)) and tab.count(css(".gap[tabindex='0']")) == 1
}

test "a gap can be cleared, and that can be undone" {
  tab = open_lesson(2)
  tab.click(gap(1, 0))
  tab.press_in(gap(1, 0), "backspace")
  expect tab.is_visible("5 of 5 gaps left")
  tab.press("ctrl+z")
  expect tab.is_visible("4 of 5 gaps left")
}

test "keys can't hand in a kolam with a gap open, or change one that's been handed in" {
  tab = open_lesson(2)
  tab.press("d")
  expect tab.is_visible("5 of 5 gaps left")
  for key in ["r", "d", "ctrl+z"] { tab.press(key) }
  wait(6s)
  for key in ["ctrl+z", "d", "l"] { tab.press(key) }
  expect tab.is_visible("1 gap to mend")
}

test "the help keeps keys from the board while it's open" {
  tab = open_lesson(2)
  tab.click("How to play")
  tab.press("r")
  tab.click("Back to the kolam")
  expect tab.is_visible("5 of 5 gaps left")
}
