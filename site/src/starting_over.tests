// Starting over on the same pattern, as it's played on the page.
import test_tabs { css, wait }
import ./learner {
  caption, fill, gap, hand_in, hidden_gaps, is_fading, is_gone, is_in_full_view, main_button,
  open_lesson, path, row, rows, solve, start_over, tile, untried,
}

with test_tabs

test "starting over is with the tools, and is disabled while every gap is open" {
  tab = open_lesson(11, pattern: 5)
  expect tab.texts(css(".tools button")) == ["Look again", "Undo", "Cross the rest", "Start over"]
  expect tab.is_disabled("Start over")
  tab.click(gap(1, 0))
  expect tab.is_enabled("Start over")
  tab.click("Undo")
  expect tab.is_disabled("Start over")
}

test "the same pattern comes back in full view, until a choice starts a whole fade" {
  tab = open_lesson(11, pattern: 5)
  shown = path(tab, ".shown")
  tab.click("Cross the rest")
  wait(each(40s, 30s))
  start_over(tab)
  expect caption(tab) == "Lesson 11 of 12" and tab.is_visible("42 of 42 gaps left")
  expect path(tab, ".shown") == shown and path(tab, ".chosen") == ""
  for tool in ["Look again", "Undo", "Start over"] { expect tab.is_disabled(tool) }
  wait(1m)
  expect is_in_full_view(tab)

  tab.click(gap(1, 0))
  wait(39.9s)
  expect is_fading(tab)
  wait(100ms)
  expect is_gone(tab)
}

test "turning it down leaves the choices, the fade and Undo as they were" {
  tab = open_lesson(7, pattern: 42)
  for (x, y) in hidden_gaps(tab)[..3] { tab.click(gap(x, y)) }
  wait(10s)
  tab.click("Start over")
  expect tab.is_visible("Sweep this kolam away?")
  if each(false, true) { tab.click("Keep going") } else { tab.press("escape") }
  expect tab.is_visible("11 of 14 gaps left")
  wait(29.9s)
  expect is_fading(tab)
  wait(100ms)
  expect is_gone(tab)
  tab.click("Undo")
  expect tab.is_visible("12 of 14 gaps left")
}

test "practice stays practice, and other work stays waiting" {
  tab = open_lesson(1)
  tab.click(gap(1, 0))
  tab.visit("/?lesson=7&pattern=42")
  tab.click("Practice")
  shown = path(tab, ".shown")
  tab.click(gap(1, 0))
  start_over(tab)
  for _ in 0..2 {
    expect caption(tab) == "Practice, from lesson 1" and tab.is_visible("5 of 5 gaps left")
    expect path(tab, ".shown") == shown and rows(tab) == List.filled(4, untried)
    expect tab.texts(css("nav li:nth-child(1) .muted")) == ["One in progress"]
    tab.reload()
  }
}

test "the doorstep keeps its kolam and its flower when that same pattern is started over" {
  tab = open_lesson(2)
  solve(tab)
  saved = ["kolam.doorstep", "kolam.record"].map(key => tab.stored(:local, key))
  tab.reload()
  tab.click(gap(1, 0))
  start_over(tab)
  expect ["kolam.doorstep", "kolam.record"].map(key => tab.stored(:local, key)) == saved
  expect tab.name_of(tile(2)) == "Lesson 2: Half turn, finished with a flower"
}

test "another tab's version of the same kolam is kept, and a reload doesn't go to it" {
  tab = open_lesson(2)
  tab.click(gap(1, 0))
  other = open_lesson(2)
  other.click(gap(1, 2))
  start_over(tab)
  expect other.is_visible("3 of 5 gaps left")
  other.close()
  tab.reload()
  expect tab.is_visible("5 of 5 gaps left")
  tab.click("Lesson 2: Half turn, one in progress")
  expect tab.is_visible("3 of 5 gaps left")
}

test "the keys start again from the heading and the first gap" {
  tab = open_lesson(2)
  tab.press_in(gap(2, 1), "x")
  expect tab.attribute(gap(1, -2), "tabindex") == "-1"
  start_over(tab)
  expect tab.is_focused(css("#symmetry")) and tab.attribute(gap(1, -2), "tabindex") == "0"
}

test "a wrong kolam can be started over once it's marked, and its marks and comparison go" {
  tab = open_lesson(2)
  _ = fill(tab, :mirror)
  tab.click("Draw the line")
  wait(1s)
  expect not tab.is_visible("Start over")
  wait(5s)
  expect main_button(tab) == "Mend it"
  expect tab.texts(css(".outcome > button")) == ["Mend it", "Start over"]

  tab.click("If mirrored")
  tab.click("Start over")
  tab.click("Keep going")
  expect tab.count(css(".board .mark")) == 2 and tab.count(css(".board .copy")) == 1
  start_over(tab)
  expect tab.is_visible("5 of 5 gaps left") and is_in_full_view(tab)
  expect tab.count(css(".board .mark, .board .copy, .board .line, .comparing")) == 0
}

test "the gaps that mending kept are swept away too, and stay so after a reload" {
  tab = open_lesson(2)
  _ = fill(tab, :mirror)
  hand_in(tab)
  tab.click("Mend it")
  expect tab.is_visible("2 of 5 gaps left")
  start_over(tab)
  expect tab.is_visible("5 of 5 gaps left")
  tab.reload()
  expect tab.is_visible("5 of 5 gaps left")
}

test "a clean go at a wrong kolam finishes it, with no flower and no second try in the record" {
  tab = open_lesson(2)
  _ = fill(tab, :mirror)
  hand_in(tab)
  start_over(tab)
  if each(false, true) { tab.reload() }
  solve(tab)
  expect tab.name_of(tile(2)) == "Lesson 2: Half turn, finished"
  expect row(tab, :half_turn) == "mixed up" and main_button(tab) == "Try another like it"
  expect not tab.is_visible("Start over")
}
