// The doorstep's tiles, and going on from one lesson to the next.
import test_tabs { css, open_tab, wait }
import ./fixtures { visit_with }
import ./learner { fill, hand_in, open_lesson, path, solve, tile }

with test_tabs

test "a finished kolam goes on its lesson's tile, and stays there" {
  tab = open_lesson(2)
  solve(tab)
  drawing = path(tab, ".color")
  tab.visit("/")
  expect tab.attribute(css("nav .flour"), "d") == drawing
  expect tab.name_of(tile(2)) == "Lesson 2: Half turn, finished with a flower"
  expect tab.texts(css(".tally"))[0].starts_with("1 of 12 lessons finished.")
}

test "the next lesson starts afresh" {
  tab = open_tab("/")
  _ = fill(tab, :mirror)
  hand_in(tab)
  tab.click("Go on to lesson 2")
  wait(1m)
  expect tab.is_visible("Lesson 2 of 12") and tab.is_visible("5 of 5 gaps left")
  expect tab.is_disabled("Undo") and tab.count(css(".board .shown")) == 1
}

test "the last lesson leads back to the first one that's unfinished" {
  tab = open_lesson(12)
  solve(tab)
  expect tab.is_visible("Go on to lesson 1")
}

test "a kolam is only recorded once, so it never takes back its tile from a newer one" {
  (older, newer) = (open_lesson(2), open_lesson(2, pattern: 2))
  _ = fill(older, :half_turn)
  _ = fill(newer, :half_turn)
  older.click("Draw the line")
  newer.click("Draw the line")
  wait(100ms)
  older.press("d")
  wait(6s)
  older.press("d")
  expect path(older, ".color") != path(newer, ".color")
  expect older.attribute(css("nav .flour"), "d") == path(newer, ".color")
}

test "two tabs add to the same doorstep" {
  (one, other) = (open_lesson(2), open_lesson(4))
  _ = fill(one, :half_turn)
  _ = fill(other, :half_turn)
  one.click("Draw the line")
  other.click("Draw the line")
  wait(6s)
  expect one.count(css("nav .flour")) == 2 and other.count(css("nav .flour")) == 2
}

test "the twelfth kolam finishes the doorstep, and the next visit starts again from the first" {
  eleven = List.filled_by(11, i => "[{i + 1},\{\"seed\":0,\"has_flower\":false\}]").join(",")
  tab = visit_with("kolam.doorstep", "\{\"finished\":[{eleven}]\}")
  expect tab.is_visible("Lesson 12 of 12")
  _ = fill(tab, :half_turn)
  hand_in(tab)
  expect tab.is_visible(
    "That's every lesson finished. Press Practice, in your record, for what you most need."
  )
  tab.reload()
  expect tab.is_visible("Lesson 1 of 12") and tab.count(css("nav .flour")) == 12
}

test "after a kolam is finished, the next visit opens the next lesson" {
  tab = open_tab("/")
  _ = fill(tab, :mirror)
  hand_in(tab)
  tab.reload()
  expect tab.is_visible("Lesson 2 of 12")
}
