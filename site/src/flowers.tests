// What costs the flower from outside a round: an earlier hand-in, and an answer that's on its tile.
import test_tabs { BrowserTab, css, open_blank_tab, wait }
import ./learner {
  Way, fill, hand_in, is_in_full_view, main_button, open_lesson, row, shows_no_flower,
  shows_one_flower, solve, start_over, tile,
}

with test_tabs

fn expect_no_flower(tab: BrowserTab) {
  expect tab.is_visible("The kolam is complete.") and shows_no_flower(tab)
}

fn finish_with_a_second_look(tab: BrowserTab) {
  _ = fill(tab, :half_turn)
  tab.click("Look again")
  hand_in(tab)
}

test "a pattern that was handed in wrong earns no flower when its link starts it afresh" {
  tab = open_lesson(2)
  _ = fill(tab, :mirror)
  hand_in(tab)
  start_over(tab)
  tab.click(tile(1))
  tab.visit("/?lesson=2&pattern=1")
  solve(tab)
  expect_no_flower(tab)
  expect main_button(tab) == "Try another like it" and row(tab, :half_turn) == "mixed up"

  tab.visit("/?lesson=2&pattern=2")
  solve(tab)
  expect shows_one_flower(tab) and row(tab, :half_turn) == "mixed up, right"
}

test "a pattern that another tab has handed in earns no flower" {
  (a, b) = (open_lesson(2), open_lesson(2))
  _ = fill(b, :mirror)
  hand_in(b)
  solve(a)
  expect_no_flower(a)
  expect row(a, :half_turn) == "mixed up"
}

test "a pattern from an old doorstep earns no flower, even after another has taken its tile" {
  tab = open_blank_tab()
  tab.store(:local, "kolam.doorstep", `{"finished":[[2,{"seed":1,"has_flower":false}]]}`)
  tab.visit("/?lesson=2&pattern=2")
  finish_with_a_second_look(tab)
  tab.visit("/?lesson=2&pattern=1")
  solve(tab)
  expect_no_flower(tab)
  expect row(tab, :half_turn) == "helped"
}

test "the first hand-in keeps its flower, whatever another tab hands in while it's drawn" {
  (a, b) = (open_lesson(2), open_lesson(2))
  _ = fill(a, :half_turn)
  a.click("Draw the line")
  _ = fill(b, each(Way.half_turn, :mirror))
  hand_in(b)
  expect a.count(css(".praise")) == 1 and b.count(css(".praise")) == 0
  for tab in [a, b] {
    expect tab.count(css("nav .flower")) == 1 and row(tab, :half_turn) == "right"
  }
}

// Patterns 1 and 11 are the same kolam.
test "a wrong hand-in of the same kolam under another number doesn't cost the flower" {
  (a, b) = (open_lesson(2), open_lesson(2, pattern: 11))
  _ = fill(b, :mirror)
  hand_in(b)
  solve(a)
  expect shows_one_flower(a) and row(a, :half_turn) == "mixed up, right"
}

test "a kolam that reaches its tile after it was opened earns no flower" {
  a = open_lesson(2)
  if each(false, true) {
    finish_with_a_second_look(open_lesson(2, pattern: 11))
  } else {
    a.visit("/?lesson=2&pattern=11")
    finish_with_a_second_look(a)
    a.back()
  }

  solve(a)
  expect_no_flower(a)
  expect row(a, :half_turn) == "helped, helped"
}

test "a kolam that has left its tile earns a flower only if it wasn't there when it was opened" {
  before = open_lesson(2)
  finish_with_a_second_look(open_lesson(2, pattern: 11))
  meanwhile = open_lesson(2)
  finish_with_a_second_look(open_lesson(2, pattern: 2))
  (tab, grade) = each((before, "right"), (meanwhile, "helped"))
  solve(tab)
  expect row(tab, :half_turn) == "helped, helped, {grade}"
}

test "a look in another tab doesn't cost the flower" {
  tab = open_lesson(2)
  _ = fill(tab, :half_turn)
  wait(40s)
  expect is_in_full_view(open_lesson(2))
  hand_in(tab)
  expect shows_one_flower(tab)
}
