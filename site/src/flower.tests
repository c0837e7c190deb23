// What earns a flower and what costs it, as it's played on the page.
import test_tabs { BrowserTab, css, open_blank_tab, open_tab, wait }
import ./learner {
  Way, caption, fill, gap, hand_in, is_gone, is_in_full_view, main_button, open_lesson, path, row,
  shows_no_flower, shows_one_flower, solve, start_over, tile, title,
}

with test_tabs

fn expect_no_flower(tab: BrowserTab) {
  expect tab.is_visible("The kolam is complete.") and shows_no_flower(tab)
}

fn finish_with_a_second_look(tab: BrowserTab) {
  _ = fill(tab, :half_turn)
  tab.click("Look again")
  hand_in(tab)
}

// A second look or a second try, within one round.

test "a second look forgoes the flower, but only for that pattern" {
  tab = open_lesson(2)
  tab.right_click(gap(1, 2))
  tab.click("Look again")
  solve(tab)
  expect_no_flower(tab)

  tab.click("New pattern")
  solve(tab)
  expect title(tab) == "Half turn" and shows_one_flower(tab)
}

test "a wrong kolam isn't kept, and once it's mended it has no flower" {
  tab = open_lesson(2)
  _ = fill(tab, :mirror)
  hand_in(tab)
  expect tab.name_of(tile(2)) == "Lesson 2: Half turn"
  tab.click("Mend it")
  solve(tab)
  expect tab.name_of(tile(2)) == "Lesson 2: Half turn, finished"
}

test "starting over is a second look, even after a reload, and turning it down isn't" {
  tab = open_tab(each("/", "/?lesson=1&pattern=1"))
  _ = fill(tab, :mirror)
  tab.click("Start over")
  if each(false, true) {
    tab.click("Keep going")
    hand_in(tab)
    expect row(tab, :mirror) == "right" and shows_one_flower(tab)
    return
  }

  tab.click("Sweep it away")
  if each(false, true) { tab.reload() }
  solve(tab)
  expect row(tab, :mirror) == "helped" and shows_no_flower(tab)
}

test "nothing that leaves the portion as it was costs the flower" {
  tab = open_lesson(2)
  tab.press("l")
  tab.click("Quickly")
  _ = fill(tab, :half_turn)
  tab.click("Quickly")
  tab.click("Undo")
  wait(10s)
  tab.click("Slowly")
  expect is_gone(tab)

  tab.click("Cross the rest")
  tab.click("Draw the line")
  tab.press("l")
  wait(6s)
  expect tab.name_of(tile(2)) == "Lesson 2: Half turn, finished with a flower"
  expect tab.count(css(".praise")) == 1
}

test "turning practice down doesn't cost the flower" {
  tab = open_lesson(2)
  _ = fill(tab, :half_turn)
  tab.click("Practice")
  tab.click("Keep going")
  hand_in(tab)
  expect row(tab, :half_turn) == "right" and tab.count(css("nav .flower")) == 1
}

test "a look in another tab doesn't cost the flower" {
  tab = open_lesson(2)
  _ = fill(tab, :half_turn)
  wait(40s)
  expect is_in_full_view(open_lesson(2))
  hand_in(tab)
  expect shows_one_flower(tab)
}

// Coming back to a kolam, which is a second look if it was begun.

test "coming back to a half-filled kolam counts as a second look" {
  tab = open_lesson(2)
  tab.right_click(gap(1, 2))
  tab.reload()
  _ = fill(tab, :half_turn)
  hand_in(tab)
  expect_no_flower(tab)
}

test "emptying the board before a reload doesn't make a second look into a first" {
  tab = open_tab(each("/", "/?lesson=1&pattern=1"))
  tab.click(gap(1, 0))
  wait(40s)
  if each(false, true) { tab.click("Look again") }
  tab.click("Undo")
  tab.reload()
  if each(false, true) { tab.reload() }
  _ = fill(tab, :mirror)
  hand_in(tab)
  expect_no_flower(tab)
}

test "a kolam that was emptied can't earn a flower again because another was played" {
  a = open_lesson(2)
  if each(false, true) {
    _ = fill(a, :half_turn)
    start_over(a)
  } else {
    a.click(gap(1, 0))
    a.click("Undo")
  }

  b = open_lesson(1)
  b.click(gap(1, 0))
  (tab, is_by_tile) = each((a, false), (b, true))
  if is_by_tile {
    tab.click(tile(2))
    tab.click("Sweep it away")
  } else {
    tab.reload()
  }

  solve(tab)
  expect shows_no_flower(tab) and row(tab, :half_turn) == "helped"
}

test "a kolam that's taken up again has no flower, and once it's gone it stays gone" {
  tab = open_lesson(2)
  tab.right_click(gap(1, 2))
  tab.visit("/?lesson=6&pattern=1")
  if each(false, true) { tab.click(tile(2)) } else { tab.visit("/?lesson=2&pattern=1") }
  expect tab.is_visible("4 of 5 gaps left")
  if each(false, true) {
    _ = fill(tab, :half_turn)
    hand_in(tab)
    expect_no_flower(tab)
  } else {
    tab.click(tile(2))
    tab.click("Sweep it away")
  }

  tab.visit("/")
  expect tab.is_visible("5 of 5 gaps left") and tab.count(css(".tile .muted")) == 0
}

test "a reload before the first choice keeps the pattern, and the chance of a flower" {
  tab = open_tab(each("/", "/?lesson=1&pattern=1"))
  shown = path(tab, ".shown")
  tab.reload()
  expect path(tab, ".shown") == shown
  _ = fill(tab, :mirror)
  hand_in(tab)
  expect shows_one_flower(tab)
}

test "a practice round that's reloaded before its first choice can still earn its lesson's flower" {
  tab = open_lesson(6)
  tab.click("Practice")
  tab.reload()
  expect caption(tab) == "Practice, from lesson 1"
  solve(tab)
  expect tab.name_of(tile(1)) == "Lesson 1: Mirror, finished with a flower"
}

// A pattern that has been handed in before.

test "a mended kolam doesn't earn its flower by being opened again from its link" {
  tab = open_lesson(2)
  _ = fill(tab, :mirror)
  hand_in(tab)
  tab.click("Mend it")
  _ = fill(tab, :half_turn)
  hand_in(tab)

  tab.reload()
  _ = fill(tab, :half_turn)
  hand_in(tab)
  expect_no_flower(tab)

  tab.visit("/?lesson=2&pattern=2")
  _ = fill(tab, :half_turn)
  hand_in(tab)
  expect shows_one_flower(tab)
}

test "a pattern that was handed in wrong earns no flower when its link starts it afresh" {
  tab = open_lesson(2)
  _ = fill(tab, :mirror)
  hand_in(tab)
  start_over(tab)
  tab.click(tile(1))
  tab.visit("/?lesson=2&pattern=1")
  solve(tab)
  expect_no_flower(tab)
  expect main_button(tab) == "Try another like it" and row(tab, :half_turn) == "mixed up"

  tab.visit("/?lesson=2&pattern=2")
  solve(tab)
  expect shows_one_flower(tab) and row(tab, :half_turn) == "mixed up, right"
}

test "a pattern that another tab has handed in earns no flower" {
  (a, b) = (open_lesson(2), open_lesson(2))
  _ = fill(b, :mirror)
  hand_in(b)
  solve(a)
  expect_no_flower(a)
  expect row(a, :half_turn) == "mixed up"
}

test "a pattern from an old doorstep earns no flower, even after another has taken its tile" {
  tab = open_blank_tab()
  tab.store(:local, "kolam.doorstep", `{"finished":[[2,{"seed":1,"has_flower":false}]]}`)
  tab.visit("/?lesson=2&pattern=2")
  finish_with_a_second_look(tab)
  tab.visit("/?lesson=2&pattern=1")
  solve(tab)
  expect_no_flower(tab)
  expect row(tab, :half_turn) == "helped"
}

test "the first hand-in keeps its flower, whatever another tab hands in while it's drawn" {
  (a, b) = (open_lesson(2), open_lesson(2))
  _ = fill(a, :half_turn)
  a.click("Draw the line")
  _ = fill(b, each(Way.half_turn, :mirror))
  hand_in(b)
  expect a.count(css(".praise")) == 1 and b.count(css(".praise")) == 0
  for tab in [a, b] {
    expect tab.count(css("nav .flower")) == 1 and row(tab, :half_turn) == "right"
  }
}

// Patterns 1 and 11 are the same kolam.
test "a wrong hand-in of the same kolam under another number doesn't cost the flower" {
  (a, b) = (open_lesson(2), open_lesson(2, pattern: 11))
  _ = fill(b, :mirror)
  hand_in(b)
  solve(a)
  expect shows_one_flower(a) and row(a, :half_turn) == "mixed up, right"
}

// An answer that's on its tile.

// A small grid has few kolams, so many seeds give each of them.
test "a kolam that can be copied from its tile earns no flower, whichever link names it" {
  tab = open_lesson(2)
  tab.right_click(gap(1, 2))
  tab.click("Look again")
  solve(tab)

  tab.visit("/?lesson=2&pattern=11")
  on_tile = tab.attribute(css("nav .flour"), "d")
  solve(tab)
  expect path(tab, ".color") == on_tile
  expect shows_no_flower(tab)
}

test "a kolam that reaches its tile after it was opened earns no flower" {
  a = open_lesson(2)
  if each(false, true) {
    finish_with_a_second_look(open_lesson(2, pattern: 11))
  } else {
    a.visit("/?lesson=2&pattern=11")
    finish_with_a_second_look(a)
    a.back()
  }

  solve(a)
  expect_no_flower(a)
  expect row(a, :half_turn) == "helped, helped"
}

test "a kolam that has left its tile earns a flower only if it wasn't there when it was opened" {
  before = open_lesson(2)
  finish_with_a_second_look(open_lesson(2, pattern: 11))
  meanwhile = open_lesson(2)
  finish_with_a_second_look(open_lesson(2, pattern: 2))
  (tab, grade) = each((before, "right"), (meanwhile, "helped"))
  solve(tab)
  expect row(tab, :half_turn) == "helped, helped, {grade}"
}
