// Saves that are old, damaged or can't be written. The old ones are as earlier releases wrote them,
// and their kolams are those that lessons.tests records.
import test_tabs { BrowserTab, css, open_blank_tab, open_tab, role, wait }
import ./fixtures { visit_with }
import ./learner {
  fill, gap, hand_in, open_lesson, path, row, rows, solve, tile, top_rows, untried, waiting_tiles,
}

with test_tabs

test "an old doorstep still shows its kolams and its flowers" {
  tab = visit_with(
    "kolam.doorstep",
    `{"finished":[[9,{"seed":2027,"has_flower":true}],[1,{"seed":5,"has_flower":false}]]}`,
  )
  drawing = tab.attribute(css("nav li:nth-child(9) .flour"), "d") else panic("it has no kolam")
  expect top_rows(drawing) == "x -x --x xxx-"
  expect tab.is_visible("Lesson 9: Quarter turn, finished with a flower")
  expect tab.is_visible("Lesson 1: Mirror, finished")
  expect tab.count(css("nav .flour")) == 2 and tab.count(css("nav .flower")) == 1
  expect tab.is_visible("Lesson 2 of 12")
}

test "an old unfinished kolam still comes back" {
  tab = visit_with(
    "kolam.bookmark",
    `{"pattern":{"lesson":9,"seed":2027},"choices":[[{"x":1,"y":-4},"cross"],[{"x":3,"y":-2},"turn"]]}`,
  )
  expect top_rows(path(tab, ".shown")) == "x -- --- xx--"
  expect tab.is_visible("22 of 24 gaps left")
  expect tab.attribute(gap(1, -4), "data-state") == "cross"
  expect tab.attribute(gap(3, -2), "data-state") == "turn"
}

test "an old unfinished kolam outlasts a link, and doesn't come back once it's swept away" {
  tab = visit_with(
    "kolam.bookmark",
    `{"pattern":{"lesson":9,"seed":2027},"choices":[[{"x":1,"y":-4},"cross"]]}`,
  )
  tab.visit("/?lesson=1&pattern=1")
  tab.click("New pattern")
  tab.click("Lesson 9: Quarter turn, one in progress")
  expect tab.is_visible("23 of 24 gaps left")

  tab.click("New pattern")
  tab.click("Sweep it away")
  tab.reload()
  expect tab.is_visible("24 of 24 gaps left") and tab.count(css(".tile .muted")) == 0
}

test "an old unfinished kolam is still in progress once its only choice is cleared" {
  tab = visit_with(
    "kolam.bookmark",
    `{"pattern":{"lesson":9,"seed":2027},"choices":[[{"x":1,"y":-4},"cross"]]}`,
  )
  tab.press_in(gap(1, -4), "backspace")
  expect tab.is_visible("24 of 24 gaps left")
  tab.visit("/?lesson=1&pattern=1")
  tab.click(gap(1, 0))
  expect waiting_tiles(tab) == [9]
}

test "old versions of one kolam have no numbers, and going on from one keeps the other" {
  tab = visit_with(
    "kolam.shelf",
    `{"bookmarks":[{"pattern":{"lesson":7,"seed":42},"choices":[[{"x":1,"y":0},"turn"]],"is_begun":true,"is_practice":true},{"pattern":{"lesson":7,"seed":42},"choices":[[{"x":1,"y":0},"cross"]],"is_begun":true,"is_practice":true}]}`,
  )
  for _ in 0..2 { tab.click(gap(1, 0)) }
  tab.click("Lesson 7: Half turn, one in progress")
  tab.click("Sweep it away")
  expect tab.attribute(gap(1, 0), "data-state") == "turn" and tab.count(css(".tile .muted")) == 0
  expect tab.is_visible("Practice, from lesson 7")
}

// This is what the last release without a record saved, after a flower and then one choice.
fn tabs_with_save_from_before_the_record() -> (BrowserTab, BrowserTab) {
  tab = open_blank_tab()
  for (key, saved) in [
    ("kolam.doorstep", `{"finished":[[2,{"seed":1,"has_flower":true}]]}`),
    (
      "kolam.shelf",
      `{"bookmarks":[{"pattern":{"lesson":7,"seed":42},"choices":[[{"x":1,"y":0},"cross"]],"is_begun":true}]}`,
    ),
  ] {
    tab.store(:local, key, saved, is_heard: false)
  }

  tab.visit("/")
  (tab, open_tab("/"))
}

test "an old save keeps its flower and its choice, and two tabs make one try of its kolam" {
  (first, second) = tabs_with_save_from_before_the_record()
  for tab in [first, second] {
    expect tab.name_of(tile(2)) == "Lesson 2: Half turn, finished with a flower"
    expect tab.is_visible("Lesson 7 of 12") and tab.attribute(gap(1, 0), "data-state") == "cross"
    expect rows(tab) == List.filled(4, untried)
  }

  _ = fill(first, :mirror)
  hand_in(first)
  solve(second)
  for tab in [first, second] {
    expect rows(tab) == [untried, "mixed up", untried, untried]
    expect tab.name_of(tile(7)).starts_with("Lesson 7: Half turn, finished")
    expect tab.count(css("nav li:nth-child(7) .flower")) == 0
  }
}

test "a kolam from an old doorstep is no try, even after another has taken its tile" {
  (tab, _) = tabs_with_save_from_before_the_record()
  for (pattern, tries) in [(1, untried), (2, "right"), (1, "right")] {
    tab.visit("/?lesson=2&pattern={pattern}")
    solve(tab)
    expect row(tab, :half_turn) == tries
  }
}

test "damaged saves don't stop the page" {
  tab = open_tab("/")
  for key in ["kolam.bookmark", "kolam.shelf", "kolam.doorstep", "kolam.pace", "kolam.record"] {
    tab.store(:local, key, `{"pattern":{"lesson":99,"seed":1}}`, is_heard: false)
  }

  tab.reload()
  expect tab.is_visible("Lesson 1 of 12")
}

test "the learner is told when what they've done can't be saved" {
  tab = open_lesson(2)
  control = each(gap(1, 0), "Quickly", "Draw the line")
  if control == "Draw the line" { _ = fill(tab, :half_turn) }

  tab.set_storage_full(true)
  expect tab.count(role(:alert)) == 0
  tab.click(control)
  expect tab.has_text(css("body"), "Your changes couldn't be saved on this device.")
}

test "the learner is told when a try can't be saved, and mending still doesn't replace it" {
  tab = open_lesson(2)
  _ = fill(tab, :mirror)
  tab.set_storage_full(true)
  tab.click("Draw the line")
  expect tab.has_text(css("body"), "Your changes couldn't be saved on this device.")
  wait(6s)
  expect row(tab, :half_turn) == "mixed up"

  tab.set_storage_full(false)
  tab.click("Mend it")
  solve(tab)
  tab.reload()
  expect row(tab, :half_turn) == "mixed up"
}
