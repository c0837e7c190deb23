// Opening the page, and filling in its gaps.
import test_tabs { css, open_tab }
import ./learner { crosses, gap, open_lesson, path, title, turns_in_row }

with test_tabs

test "a first visit opens on the first lesson, with its right half to fill" {
  tab = open_tab("/")
  expect title(tab) == "Mirror" and tab.is_visible("5 of 5 gaps left")
  expect path(tab, ".shown") != "" and path(tab, ".chosen") == ""
  expect tab.count(css(".gap[data-state=open]")) == 5
}

test "pressing a gap makes its lines cross, then turn, then cross again" {
  tab = open_lesson(1)
  for is_crossing in [true, false, true] {
    tab.click(gap(1, -2))
    expect crosses(path(tab, ".chosen"), 1, -2) == is_crossing
    expect turns_in_row(path(tab, ".chosen"), 1, -2) == not is_crossing
    expect tab.is_visible("4 of 5 gaps left") and tab.attribute(css("progress"), "value") == "1"
  }

  expect tab.name_of(gap(1, -2)) == "Row 1, between columns 2 and 3: cross"
}

test "crossing the rest keeps a turn, and is undone in one step" {
  tab = open_lesson(1)
  expect tab.is_disabled("Undo")
  tab.right_click(gap(1, 0))
  tab.click("Cross the rest")
  expect tab.is_visible("Every gap is filled.")
  expect turns_in_row(path(tab, ".chosen"), 1, 0) and crosses(path(tab, ".chosen"), 2, 1)

  tab.click("Undo")
  expect tab.is_visible("4 of 5 gaps left")
  tab.click("Undo")
  expect path(tab, ".chosen") == "" and tab.is_disabled("Undo")
}

test "a tip of the shown portion is drawn whole, and no piece of it is left for the learner" {
  tab = open_lesson(8)
  expect path(tab, ".shown").contains("M5 -65A7.07 7.07 0 0 1 5 -55")
  expect path(tab, ".chosen") == ""
}

test "pressing things at random never breaks the page" {
  set_time_limit(120s)
  tab = open_lesson(2)
  if each(false, true) {
    tab.click("Cross the rest")
    tab.click("Draw the line")
  }

  tab.run_random_steps(120)
}

test "the bird and the guides show the symmetry that's named" {
  (lesson, name, moves, arrows) = each(
    (1, "Mirror", "flip_across", 0),
    (2, "Half turn", "half_turn", 2),
    (5, "Two mirrors", "flip_across half_turn flip_down", 0),
    (6, "Quarter turn", "quarter_right half_turn quarter_left", 4),
  )
  tab = open_lesson(lesson)
  expect title(tab) == name and tab.count(css(".example .copy")) == moves.words().list().size
  for move in moves.words() { expect tab.count(css(".example [data-move={move}]")) == 1 }
  expect tab.count(css(".board .arrow")) == arrows
  expect tab.count(css(".board .mirror")) == if arrows == 0 { 1 } else { 0 }
}
