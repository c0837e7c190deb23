// Which kolam a link opens. Copying one is in sharing.tests.
import test_tabs
import ./learner { caption, gap, open_lesson, path, solve, title, top_rows, waiting_tiles }

with test_tabs

test "a link opens its own pattern, and a broken one opens the first lesson" {
  tab = open_lesson(6, pattern: 77)
  expect title(tab) == "Quarter turn" and tab.is_visible("16 of 16 gaps left")
  expect path(tab, ".shown") == path(open_lesson(6, pattern: 77), ".shown")
  expect title(open_lesson(13)) == "Mirror"
}

test "an old link still opens its kolam" {
  tab = open_lesson(9, pattern: 2027)
  expect top_rows(path(tab, ".shown")) == "x -- --- xx--"
  expect title(tab) == "Quarter turn" and tab.is_visible("24 of 24 gaps left")
}

test "once the learner moves on from a link, a reload doesn't go back to it" {
  tab = open_lesson(2)
  tab.click("Lesson 6: Quarter turn")
  tab.reload()
  expect tab.is_visible("Lesson 6 of 12")
}

test "a practice round's link is its lesson's own" {
  tab = open_lesson(6)
  tab.click("Practice")
  solve(tab)
  tab.click("Copy a link to it")
  link = tab.copied() else panic("nothing was copied")
  tab.visit("/?{link.cut('?').1 else ""}")
  expect caption(tab) == "Lesson 1 of 12"
}

test "a link with a number that's missing or out of range opens the kolam that was played last" {
  tab = open_lesson(7, pattern: 42)
  tab.click(gap(1, 0))
  for address in ["/?lesson=2", "/?lesson=2&pattern=1000000", "/?lesson=0&pattern=1"] {
    tab.visit(address)
    expect caption(tab) == "Lesson 7 of 12" and tab.is_visible("13 of 14 gaps left")
  }

  tab.visit("/?lesson=2&pattern=999999")
  expect caption(tab) == "Lesson 2 of 12" and tab.is_visible("5 of 5 gaps left")
  expect waiting_tiles(tab) == [7]
}
