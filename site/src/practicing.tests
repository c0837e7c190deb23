// Practice, as it's played on the page.
import test_tabs { BrowserTab, css, open_tab, wait }
import ./fixtures { saved_record }
import ./learner {
  caption, fill, gap, hand_in, main_button, open_lesson, path, row, rows, solve, stated_way, tile,
  untried,
}

with test_tabs

test "practice follows the newest try of the symmetry that's weakest" {
  set_time_limit(120s)
  (grade, next) = each(("right", 3), ("helped", 12), ("slipped", 7), ("mixed up", 2))
  tab = open_tab("/")
  for lesson in [1, 5, 6] {
    tab.visit("/?lesson={lesson}&pattern=1")
    solve(tab)
  }

  tab.visit("/?lesson=12&pattern=1")
  _ = fill(tab, if grade == "mixed up" { :mirror } else { :half_turn })
  if grade == "helped" { tab.click("Look again") }
  if grade == "slipped" { tab.click(gap(1, 0)) }
  hand_in(tab)
  expect tab.count(css(".board .slip")) == if grade == "slipped" { 1 } else { 0 }
  if grade is "slipped" | "mixed up" {
    tab.click("Mend it")
    solve(tab)
  }

  tab.click("Practice")
  expect row(tab, :half_turn) == grade and caption(tab) == "Practice, from lesson {next}"
}

test "practice asks before sweeping work away, and leaves other work waiting" {
  tab = open_lesson(1)
  tab.click(gap(1, 0))
  tab.visit("/?lesson=7&pattern=42")
  tab.click(gap(1, 0))
  chosen = path(tab, ".chosen")
  tab.click("Practice")
  expect tab.is_visible("Sweep this kolam away?")
  tab.click("Keep going")
  expect caption(tab) == "Lesson 7 of 12" and path(tab, ".chosen") == chosen

  tab.click("Practice")
  tab.click("Sweep it away")
  expect caption(tab) == "Practice, from lesson 1" and tab.is_visible("5 of 5 gaps left")
  expect tab.texts(css("nav li:nth-child(1) .muted")) == ["One in progress"]
  expect tab.count(css(".tile .muted")) == 1 and rows(tab) == List.filled(4, untried)

  tab.click(tile(1))
  expect caption(tab) == "Lesson 1 of 12" and tab.is_visible("4 of 5 gaps left")
}

test "practice marks a wrong kolam that's being drawn, and picks with that try in the record" {
  tab = open_lesson(9)
  _ = fill(tab, :two_mirrors)
  tab.click("Draw the line")
  tab.click("Practice")
  expect row(tab, :quarter_turn) == "mixed up"
  tab.click("Sweep it away")
  expect caption(tab) == "Practice, from lesson 6"
}

test "practice ends a drawing, and outlasts a new pattern and a reload" {
  tab = open_lesson(1)
  _ = fill(tab, :mirror)
  tab.click("Draw the line")
  wait(500ms)
  tab.click("Practice")
  expect not tab.is_visible("Sweep this kolam away?") and caption(tab) == "Practice, from lesson 2"
  tab.click("New pattern")
  expect caption(tab) == "Practice, from lesson 2"
  tab.click(gap(1, 0))
  tab.reload()
  expect caption(tab) == "Practice, from lesson 2"
  solve(tab)
  expect rows(tab) == ["right", "helped", untried, untried]
  tab.click("Keep practicing")
  expect caption(tab) == "Practice, from lesson 5"

  tab.click(tile(3))
  expect caption(tab) == "Lesson 3 of 12"
}

test "a tile goes back to an unfinished practice round, and then deals an ordinary lesson" {
  tab = open_tab("/")
  tab.click("Practice")
  tab.click(gap(1, 0))
  tab.visit("/?lesson=1&pattern=1")
  expect caption(tab) == "Lesson 1 of 12"
  tab.click(tile(1))
  expect caption(tab) == "Practice, from lesson 1" and tab.is_visible("4 of 5 gaps left")
  tab.click(tile(1))
  tab.click("Sweep it away")
  expect caption(tab) == "Lesson 1 of 12"
}

const all_steady: Text = "All four are steady."

fn outcome_says_steady(tab: BrowserTab) -> Bool { tab.has_text(css(".outcome"), all_steady) }

// Presses the button, and then finishes each of these lessons rightly. Returns those after which
// the record said that all four are steady.
fn practice_rightly(tab: BrowserTab, button: Str, lessons: [Int]) -> List<Int> {
  var steady_after = List<Int>()
  for i, lesson in lessons {
    tab.click(if i == 0 { button } else { "Keep practicing" })
    expect caption(tab) == "Practice, from lesson {lesson}"
    solve(tab)
    expect main_button(tab) == "Keep practicing"
    expect not tab.has_text(css(".outcome"), "lesson")
    expect not tab.is_visible("Start over")
    is_steady = tab.texts(css(".record > p")) == [all_steady]
    expect outcome_says_steady(tab) == is_steady
    if is_steady { steady_after.push(lesson) }
  }

  steady_after
}

test "a learner who's always right is steady in all four after twelve kolams" {
  set_time_limit(120s)
  tab = open_tab("/")
  expect practice_rightly(tab, "Practice", [1, 2, 5, 6, 3, 4, 8, 9, 10, 7, 8, 11]) == [11]
  expect tab.texts(css(".tally"))[0].starts_with("11 of 12 ")
    and tab.count(css("nav .flower")) == 11
  expect practice_rightly(tab, "Keep practicing", [10, 12]) == [10, 12]
}

// Saves a right try for each of these lessons, as another tab would.
fn record_right_tries(tab: BrowserTab, lessons: [Int]) {
  patterns = List.filled_by(lessons.size, i => (lessons[i], i + 100))
  tab.store(:local, "kolam.record", saved_record(patterns, "right"))
}

test "at 1280 by 800, the twelfth kolam says that all four are steady without scrolling" {
  set_time_limit(120s)
  tab = open_tab("/")
  tab.resize(1280, 800)
  record_right_tries(tab, [1, 2, 5, 6, 3, 4, 8, 9, 10, 7, 8])
  tab.click("Practice")
  expect caption(tab) == "Practice, from lesson 11"
  solve(tab)
  for view in ["Yours", "If mirrored"] {
    tab.click(view)
    words = tab.bounding_box(css(".outcome p", text: all_steady))
    button = tab.bounding_box("Keep practicing")
    expect tab.bounding_box(css(".page")).y == 0.0
    expect words.y + words.height <= button.y and button.y + button.height <= 800.0
  }
}

test "only a finished practice round says that all four are steady, and only while they are" {
  tab = open_lesson(1)
  record_right_tries(tab, [1, 2, 5, 6].flat_map(lesson => [lesson, lesson, lesson]))
  solve(tab)
  expect tab.is_visible(all_steady) and not outcome_says_steady(tab)
  tab.click("Practice")
  solve(tab)
  expect outcome_says_steady(tab)

  other = open_lesson(2)
  _ = fill(other, :mirror)
  hand_in(other)
  expect main_button(tab) == "Keep practicing" and not tab.is_visible(all_steady)
}

test "a learner who mirrored in every lesson is taken through the turns" {
  set_time_limit(120s)
  tab = open_tab("/")
  for lesson in 1..=12 {
    tab.visit("/?lesson={lesson}&pattern=1")
    _ = fill(tab, if stated_way(tab) is :mirror | :half_turn { :mirror } else { :two_mirrors })
    hand_in(tab)
    if tab.is_visible("Mend it") {
      tab.click("Mend it")
      solve(tab)
    }
  }

  expect rows(tab) == [
    "right, right, right, Steady",
    "mixed up, mixed up, mixed up, mixed up",
    "right, right",
    "mixed up, mixed up, mixed up",
  ]
  expect main_button(tab) == "Try another like it"
  expect tab.has_text(css(".outcome"), "That's every lesson finished. Press Practice")
  expect practice_rightly(tab, "Practice", [2, 6, 4, 9, 7, 11, 8]) == [8]
}

test "keeping on leaves the symmetry that was just done, whatever another tab has done since" {
  tab = open_tab("/")
  tab.click("Practice")
  _ = fill(tab, :half_turn)
  hand_in(tab)
  expect not tab.is_visible("Keep practicing")
  tab.click("Mend it")
  solve(tab)
  expect tab.texts(css(".outcome > button")) == ["Keep practicing"]
  solve(open_lesson(2))

  // Mirror is still the weakest, and the record's own button may pick it.
  (button, next) = each(("Keep practicing", 5), ("Practice", 1))
  tab.click(button)
  expect caption(tab) == "Practice, from lesson {next}"
}
