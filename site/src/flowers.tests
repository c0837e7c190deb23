// What costs the flower from outside a round: an earlier hand-in, and an answer that's on its tile.
import test_tabs { BrowserTab, css, open_blank_tab }
import ./learner { Way, fill, hand_in, main_button, open_lesson, row, solve, start_over, tile }

with test_tabs

fn expect_no_flower(tab: BrowserTab) {
  expect tab.is_visible("The kolam is complete.") and tab.count(css(".flower")) == 0
}

test "a pattern that was handed in wrong earns no flower when its link starts it afresh" {
  tab = open_lesson(2)
  _ = fill(tab, :mirror)
  hand_in(tab)
  start_over(tab)
  tab.click(tile(1))
  tab.visit("/?lesson=2&pattern=1")
  solve(tab)
  expect_no_flower(tab)
  expect main_button(tab) == "Try another like it" and row(tab, :half_turn) == "mixed up"

  tab.visit("/?lesson=2&pattern=2")
  solve(tab)
  expect tab.count(css(".flower")) == 2 and row(tab, :half_turn) == "mixed up, right"
}

test "a pattern that another tab has handed in earns no flower" {
  (a, b) = (open_lesson(2), open_lesson(2))
  _ = fill(b, :mirror)
  hand_in(b)
  solve(a)
  expect_no_flower(a)
  expect row(a, :half_turn) == "mixed up"
}

test "a pattern from an old doorstep earns no flower, even after another has taken its tile" {
  tab = open_blank_tab()
  tab.store(:local, "kolam.doorstep", `{"finished":[[2,{"seed":1,"has_flower":false}]]}`)
  tab.visit("/?lesson=2&pattern=2")
  _ = fill(tab, :half_turn)
  tab.click("Look again")
  hand_in(tab)
  tab.visit("/?lesson=2&pattern=1")
  solve(tab)
  expect_no_flower(tab)
  expect row(tab, :half_turn) == "helped"
}

test "the first hand-in keeps its flower, whatever another tab hands in while it's drawn" {
  (a, b) = (open_lesson(2), open_lesson(2))
  _ = fill(a, :half_turn)
  a.click("Draw the line")
  _ = fill(b, each(Way.half_turn, :mirror))
  hand_in(b)
  expect a.count(css(".praise")) == 1 and b.count(css(".praise")) == 0
  for tab in [a, b] {
    expect tab.count(css("nav .flower")) == 1 and row(tab, :half_turn) == "right"
  }
}

// Patterns 1 and 11 are the same kolam.
test "a wrong hand-in of the same kolam under another number doesn't cost the flower" {
  (a, b) = (open_lesson(2), open_lesson(2, pattern: 11))
  _ = fill(b, :mirror)
  hand_in(b)
  solve(a)
  expect a.count(css(".flower")) == 2 and row(a, :half_turn) == "mixed up, right"
}
