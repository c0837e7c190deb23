// How unfinished kolams are kept and found again. shelf.tests tries the same rules at random.
import test_tabs { css, open_tab }
import ./fixtures { visit_with }
import ./learner {
  caption, fill, gap, hand_in, hidden_gaps, open_lesson, path, row, shows_no_flower, solve,
  start_over, tile, waiting_tiles,
}

with test_tabs

test "a half-filled kolam is still there after a reload" {
  tab = open_tab(each("/", "/?lesson=2&pattern=1"))
  tab.click(gap(1, 0))
  tab.right_click(gap(2, 1))
  (shown, chosen) = (path(tab, ".shown"), path(tab, ".chosen"))
  tab.reload()
  expect path(tab, ".shown") == shown and path(tab, ".chosen") == chosen
}

test "looking at a link keeps the work that's unfinished" {
  tab = open_tab("/")
  tab.click(gap(1, 0))
  tab.visit("/?lesson=6&pattern=1")
  expect tab.is_visible("16 of 16 gaps left")
  tab.visit("/")
  expect tab.is_visible("4 of 5 gaps left")
}

test "playing a link keeps the work that's unfinished" {
  tab = open_tab("/")
  tab.click(gap(1, 0))
  tab.visit("/?lesson=2&pattern=1")
  _ = fill(tab, :half_turn)
  hand_in(tab)
  tab.visit("/")
  expect tab.is_visible("Lesson 1 of 12") and tab.is_visible("4 of 5 gaps left")
}

test "dealing a new pattern from a link keeps the work that's unfinished" {
  tab = open_tab("/")
  tab.click(gap(1, 0))
  tab.visit("/?lesson=6&pattern=1")
  tab.click("New pattern")
  tab.click(tile(1))
  expect tab.is_visible("4 of 5 gaps left")
}

test "a tab that was left open doesn't save over the work that was done in another" {
  (idle, busy) = (open_tab("/"), open_tab("/"))
  busy.click("Cross the rest")
  busy.close()
  _ = fill(idle, :mirror)
  hand_in(idle)
  idle.reload()
  expect idle.is_visible("Lesson 1 of 12") and idle.is_visible("Every gap is filled.")
}

test "a tab keeps its choices when another makes the same ones and takes them back" {
  (a, b) = (open_lesson(11, pattern: 5), open_lesson(11, pattern: 5))
  a.click("Cross the rest")
  b.click("Cross the rest")
  b.click("Undo")
  a.reload()
  expect waiting_tiles(a) == [11]
  a.click(tile(11))
  expect a.is_visible("Every gap is filled.")
}

test "two versions that were alike are both kept, and going on from one leaves no copies" {
  (a, b) = (open_lesson(7, pattern: 42), open_lesson(7, pattern: 42))
  gaps_of_7 = hidden_gaps(a).map(((x, y)) => gap(x, y))
  for tab in [a, b, b] { tab.click(gaps_of_7[0]) }
  for tab in [a, b] { tab.close() }

  later = open_tab("/")
  expect later.attribute(gaps_of_7[0], "data-state") == "turn" and waiting_tiles(later) == [7]
  later.click(tile(7))
  later.click("Sweep it away")
  expect later.attribute(gaps_of_7[0], "data-state") == "cross"
  for next in gaps_of_7[1..3] {
    later.click(next)
    later.reload()
  }

  expect later.is_visible("11 of 14 gaps left") and waiting_tiles(later) == []
}

test "a practice round that was started over outlasts another tab's reload, and then its play" {
  b = open_lesson(7, pattern: 42)
  b.click(gap(1, 0))
  a = open_lesson(1)
  a.click("Practice")
  shown = path(a, ".shown")
  a.click(gap(1, 0))
  start_over(a)
  for tab in [b, a] { tab.reload() }
  expect caption(a) == "Practice, from lesson 1" and a.is_visible("5 of 5 gaps left")
  expect path(a, ".shown") == shown

  b.click(gap(2, 1))
  a.reload()
  expect caption(a) == "Lesson 7 of 12" and a.is_visible("12 of 14 gaps left")
  expect waiting_tiles(a) == [1]
  a.click(tile(1))
  a.click("Sweep it away")
  expect caption(a) == "Practice, from lesson 1" and path(a, ".shown") == shown

  a.click(tile(3))
  expect not a.is_visible("Sweep this kolam away?") and caption(a) == "Lesson 3 of 12"
  expect waiting_tiles(a) == []
}

test "opening the link of a kolam in progress doesn't make it the one that was played last" {
  tab = open_lesson(7, pattern: 42)
  tab.click(gap(1, 0))
  tab.visit("/?lesson=1&pattern=1")
  if each(false, true) { tab.click("New pattern") } else { tab.click(gap(1, 0)) }
  shown = path(tab, ".shown")
  tab.visit("/?lesson=7&pattern=42")
  tab.visit("/")
  expect caption(tab) == "Lesson 1 of 12" and path(tab, ".shown") == shown
}

test "a kolam isn't in progress until a gap is chosen, even if it's on its tile" {
  tab = open_lesson(2)
  solve(tab)
  for address in ["/?lesson=2&pattern=1", "/?lesson=2&pattern=11", "/?lesson=3&pattern=1", "/"] {
    tab.visit(address)
    tab.reload()
    expect waiting_tiles(open_lesson(12)) == []
  }

  expect caption(tab) == "Lesson 1 of 12"
}

test "a tile says that it has work waiting, until that's taken up" {
  tab = open_lesson(2)
  tab.click(gap(1, 0))
  expect tab.name_of(tile(2)) == "Lesson 2: Half turn"

  tab.visit("/?lesson=2&pattern=2")
  tab.click("New pattern")
  expect tab.is_visible("5 of 5 gaps left")
    and tab.texts(css(".tile .muted")) == ["One in progress"]
  tab.click("Lesson 2: Half turn, one in progress")
  expect tab.is_visible("4 of 5 gaps left") and tab.count(css(".tile .muted")) == 0
}

test "unfinished work is only swept away after asking" {
  tab = open_lesson(2)
  tab.click(gap(1, 0))
  tab.click(tile(6))
  tab.click("Keep going")
  expect tab.is_visible("4 of 5 gaps left")
  tab.click(tile(6))
  tab.click("Sweep it away")
  expect tab.is_visible("16 of 16 gaps left") and tab.attribute(tile(6), "aria-current") == "step"
}

test "a saved shelf opens its last kolam, and an emptied practice round waits on its tile" {
  tab = visit_with(
    "kolam.shelf",
    `{"bookmarks":[{"pattern":{"lesson":7,"seed":42},"choices":[],"is_begun":true,"is_practice":true,"version":2},{"pattern":{"lesson":2,"seed":1},"choices":[[{"x":1,"y":2},"turn"]],"is_begun":true,"is_practice":false,"version":3}],"versions_made":3}`,
  )
  expect caption(tab) == "Lesson 2 of 12" and tab.is_visible("4 of 5 gaps left")
  expect waiting_tiles(tab) == [7]
  tab.click("Cross the rest")
  hand_in(tab)
  expect tab.is_visible("The kolam is complete.") and shows_no_flower(tab)
  expect row(tab, :half_turn) == "helped"

  tab.click(tile(7))
  expect not tab.is_visible("Sweep this kolam away?")
  expect caption(tab) == "Practice, from lesson 7" and tab.is_visible("14 of 14 gaps left")
}

test "a second look and a wrong hand-in don't count as play, and mending does" {
  a = open_lesson(2)
  a.click("Cross the rest")
  open_lesson(7, pattern: 42).click(gap(1, 0))
  a.click("Look again")
  hand_in(a)
  expect a.is_visible("1 gap to mend")
  before = open_tab("/")
  expect caption(before) == "Lesson 7 of 12" and before.is_visible("13 of 14 gaps left")

  a.click("Mend it")
  after = open_tab("/")
  expect caption(after) == "Lesson 2 of 12" and after.is_visible("1 of 5 gaps left")
}

test "a kolam that's on its tile is in progress from its first choice until it's finished" {
  a = open_lesson(2)
  solve(a)
  a.visit("/?lesson=2&pattern=11")
  b = open_lesson(7, pattern: 42)
  expect waiting_tiles(b) == []
  a.click(gap(1, 0))
  a.click("Undo")
  expect waiting_tiles(b) == [2]

  solve(a)
  expect a.count(css(".praise")) == 0 and row(a, :half_turn) == "right, helped"
  for tab in [a, b] {
    expect tab.name_of(tile(2)) == "Lesson 2: Half turn, finished with a flower"
  }
}
