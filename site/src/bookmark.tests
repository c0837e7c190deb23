import test_tabs { css, open_tab, wait }
import ./learner { fill, gap, hand_in, open_lesson, path, tile }

with test_tabs

test "a half-filled kolam is still there after a reload" {
  tab = open_tab(each("/", "/?lesson=2&pattern=1"))
  tab.click(gap(1, 0))
  tab.right_click(gap(2, 1))
  (shown, chosen) = (path(tab, ".shown"), path(tab, ".chosen"))
  tab.reload()
  expect path(tab, ".shown") == shown and path(tab, ".chosen") == chosen
}

test "coming back to a half-filled kolam counts as a second look" {
  tab = open_lesson(2)
  tab.right_click(gap(1, 2))
  tab.reload()
  _ = fill(tab, :half_turn)
  hand_in(tab)
  expect tab.is_visible("The kolam is complete.") and tab.count(css(".flower")) == 0
}

test "emptying the board before a reload doesn't make a second look into a first" {
  tab = open_tab(each("/", "/?lesson=1&pattern=1"))
  tab.click(gap(1, 0))
  wait(40s)
  if each(false, true) { tab.click("Look again") }
  tab.click("Undo")
  tab.reload()
  if each(false, true) { tab.reload() }
  _ = fill(tab, :mirror)
  hand_in(tab)
  expect tab.is_visible("The kolam is complete.") and tab.count(css(".flower")) == 0
}

test "a mended kolam doesn't earn its flower by being opened again from its link" {
  tab = open_lesson(2)
  _ = fill(tab, :mirror)
  hand_in(tab)
  tab.click("Mend it")
  _ = fill(tab, :half_turn)
  hand_in(tab)

  tab.reload()
  _ = fill(tab, :half_turn)
  hand_in(tab)
  expect tab.is_visible("The kolam is complete.") and tab.count(css(".flower")) == 0

  tab.visit("/?lesson=2&pattern=2")
  _ = fill(tab, :half_turn)
  hand_in(tab)
  expect tab.count(css(".flower")) == 2
}

test "a reload before the first choice keeps the pattern, and the chance of a flower" {
  tab = open_tab(each("/", "/?lesson=1&pattern=1"))
  shown = path(tab, ".shown")
  tab.reload()
  expect path(tab, ".shown") == shown
  _ = fill(tab, :mirror)
  hand_in(tab)
  expect tab.count(css(".flower")) == 2
}

test "after a kolam is finished, the next visit opens the next lesson" {
  tab = open_tab("/")
  _ = fill(tab, :mirror)
  hand_in(tab)
  tab.reload()
  expect tab.is_visible("Lesson 2 of 12")
}

test "looking at a link keeps the work that's unfinished" {
  tab = open_tab("/")
  tab.click(gap(1, 0))
  tab.visit("/?lesson=6&pattern=1")
  expect tab.is_visible("16 of 16 gaps left")
  tab.visit("/")
  expect tab.is_visible("4 of 5 gaps left")
}

test "playing a link keeps the work that's unfinished" {
  tab = open_tab("/")
  tab.click(gap(1, 0))
  tab.visit("/?lesson=2&pattern=1")
  _ = fill(tab, :half_turn)
  hand_in(tab)
  tab.visit("/")
  expect tab.is_visible("Lesson 1 of 12") and tab.is_visible("4 of 5 gaps left")
}

test "dealing a new pattern from a link keeps the work that's unfinished" {
  tab = open_tab("/")
  tab.click(gap(1, 0))
  tab.visit("/?lesson=6&pattern=1")
  tab.click("New pattern")
  tab.click(tile(1))
  expect tab.is_visible("4 of 5 gaps left")
}

test "a tab that was left open doesn't save over the work that was done in another" {
  (idle, busy) = (open_tab("/"), open_tab("/"))
  busy.click("Cross the rest")
  busy.close()
  _ = fill(idle, :mirror)
  hand_in(idle)
  idle.reload()
  expect idle.is_visible("Lesson 1 of 12") and idle.is_visible("Every gap is filled.")
}

test "once the learner moves on from a link, a reload doesn't go back to it" {
  tab = open_lesson(2)
  tab.click("Lesson 6: Quarter turn")
  tab.reload()
  expect tab.is_visible("Lesson 6 of 12")
}

test "damaged saves don't stop the page" {
  tab = open_tab("/")
  for key in ["kolam.bookmark", "kolam.doorstep", "kolam.pace"] {
    tab.store(:local, key, `{"pattern":{"lesson":99,"seed":1}}`, is_heard: false)
  }

  tab.reload()
  expect tab.is_visible("Lesson 1 of 12")
}
