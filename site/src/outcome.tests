import test_tabs { css, wait }
import ./learner { Way, crosses, fill, gap, hand_in, hidden_gaps, open_lesson, path }

with test_tabs

fn way_named(title: Str) -> Way {
  match title {
    "Mirror" => :mirror
    "Half turn" => :half_turn
    "Two mirrors" => :two_mirrors
    "Quarter turn" => :quarter_turn
    else => panic("no symmetry is called {title}")
  }
}

test "every lesson is solved by doing what its title says to the portion that's drawn" {
  set_time_limit(120s)
  tab = open_lesson(each(1..=12))
  _ = fill(tab, way_named(tab.texts(css(".practice h2"))[0]))
  hand_in(tab)
  expect tab.is_visible("The kolam is complete.")
}

test "the line can't be drawn while a gap is open" {
  tab = open_lesson(1)
  for (x, y) in hidden_gaps(tab) {
    expect tab.is_disabled("Draw the line")
    tab.click(gap(x, y))
  }

  expect tab.is_enabled("Draw the line")
}

test "the line that's drawn is the learner's own, even where it's wrong" {
  tab = open_lesson(7)
  gaps = hidden_gaps(tab)
  crossed = fill(tab, :mirror)
  hand_in(tab)
  drawing = path(tab, ".color")
  expect gaps.filter(((x, y)) => crosses(drawing, x, y)) == crossed
}

test "the verdict waits for the line, unless that's skipped" {
  tab = open_lesson(1)
  _ = fill(tab, :mirror)
  tab.click("Draw the line")
  wait(1s)
  expect tab.count(css(".fingertip")) > 0 and not tab.is_visible("The kolam is complete.")
  tab.click("Skip to the end")
  expect tab.count(css(".fingertip")) == 0 and tab.is_visible("The kolam is complete.")
}

test "someone who asks for less motion gets the finished line at once" {
  tab = open_lesson(1)
  tab.set_reduced_motion(true)
  _ = fill(tab, :mirror)
  tab.click("Draw the line")
  expect tab.is_visible("The kolam is complete.")
}

test "mending opens only the gaps that were wrong" {
  tab = open_lesson(1)
  _ = fill(tab, :mirror)
  tab.click(gap(2, 1))
  hand_in(tab)
  expect tab.is_visible("1 gap to mend")
  tab.click("Mend it")
  expect tab.is_visible("1 of 5 gaps left") and tab.attribute(gap(2, 1), "data-state") == "open"
  expect tab.is_disabled("Undo") and tab.is_focused(gap(2, 1))
}

test "the answer and the other method can each be acted out over the learner's line" {
  tab = open_lesson(6)
  shown = path(tab, ".shown")
  _ = fill(tab, :two_mirrors)
  hand_in(tab)
  expect tab.count(css(".board .copy")) == 0

  tab.click("The answer")
  expect path(tab, "[data-move=quarter_right] .answer") == shown
  tab.click("If mirrored")
  expect path(tab, "[data-move=flip_down] path") == shown
  expect tab.count(css(".board [data-move=quarter_right], .board .answer")) == 0

  tab.click("Mend it")
  expect tab.count(css(".board .copy")) == 0
}
