// The record, as it's shown on the page.
import test_tabs { BrowserTab, css, open_tab, wait }
import ./learner {
  fill, gap, hand_in, key_in, kolam_on_tile, main_button, open_lesson, path, read_answer, row, rows,
  small_gaps, solve, start_over, untried,
}

with test_tabs

fn hand_in_mirrored(tab: BrowserTab) {
  _ = fill(tab, :mirror)
  hand_in(tab)
}

test "the record starts with four empty rows, and a key with a shape for each kind of try" {
  tab = open_tab("/")
  expect tab.texts(css("h2")) == ["Mirror", "Your record", "Your doorstep"]
  expect tab.texts(css(".record dt")) == ["Mirror", "Half turn", "Two mirrors", "Quarter turn"]
  expect rows(tab) == List.filled(4, untried)
  expect tab.texts(css(".key li")) == ["right", "helped", "mixed up", "slipped"]
  for grade in ["right", "helped", "mixed_up", "slipped"] {
    expect tab.count(css(".key [data-grade={grade}] svg")) == 1
  }
}

test "a kolam with a gap still open is no try" {
  tab = open_lesson(2)
  tab.click(gap(1, 0))
  tab.press("d")
  expect row(tab, :half_turn) == untried
}

test "a turn in place of a mirror is mixed up too, and each try goes in its own symmetry's row" {
  tab = open_lesson(5)
  _ = fill(tab, :quarter_turn)
  hand_in(tab)
  expect tab.is_visible("You used a turn in place of a mirror.")
  tab.visit("/?lesson=3&pattern=1")
  solve(tab)
  expect rows(tab) == ["right", untried, "mixed up", untried]
}

test "a try is saved as it's handed in, and nothing that's done afterwards changes it" {
  (tab, other) = (open_lesson(2), open_lesson(1))
  _ = fill(tab, :mirror)
  tab.click("Draw the line")
  wait(500ms)
  expect row(tab, :half_turn) == untried and row(other, :half_turn) == "mixed up"
  tab.reload()
  expect row(tab, :half_turn) == "mixed up"

  hand_in(tab)
  tab.click("Mend it")
  solve(tab)
  expect tab.is_visible("The kolam is complete.") and row(tab, :half_turn) == "mixed up"
  expect main_button(tab) == "Try another like it" and tab.is_visible("Go on to lesson 3")

  tab.visit("/?lesson=2&pattern=1")
  solve(tab)
  expect rows(tab) == [untried, "mixed up", untried, untried]
  expect main_button(tab) == "Try another like it"
}

test "a row shows five tries, and one that has left it doesn't count again" {
  set_time_limit(120s)
  tab = open_tab("/")
  for pattern in 1..=5 {
    tab.visit("/?lesson=12&pattern={pattern}")
    if pattern <= 2 { hand_in_mirrored(tab) } else { solve(tab) }
  }

  expect row(tab, :half_turn) == "mixed up, mixed up, right, right, right, Steady"
  tab.visit("/?lesson=12&pattern=6")
  _ = fill(tab, :half_turn)
  tab.click("Look again")
  hand_in(tab)
  expect row(tab, :half_turn) == "mixed up, right, right, right, helped"

  tab.visit("/?lesson=12&pattern=1")
  hand_in(tab)
  tab.click("Mend it")
  solve(tab)
  expect main_button(tab) == "Try another like it"
  expect row(tab, :half_turn) == "mixed up, right, right, right, helped"
}

test "a yellow ring is only a slip, unless the page says that a mirror was used" {
  tab = open_lesson(6)
  _ = fill(tab, :quarter_turn)
  tab.click("Column 4, between rows 3 and 4: turn")
  hand_in(tab)
  expect tab.count(css(".board .mix-up")) == 1 and tab.is_visible("1 gap to mend")
  expect row(tab, :quarter_turn) == "slipped"
}

type OneOrTwo = Int where 1 <= it <= 2
type Answer = turned | mirrored | one_off

// Patterns 1 and 11 are the same kolam.
table Link | pattern: Int {
  first    | 1
  twin     | 11
  other    | 2
}

type Step = follow_link(Link) | hand_in(Answer) | start_over | reload
type Turns = List<(OneOrTwo, Step)> where it.size <= 6

// Hands in lesson 2's kolam, mending it first if need be. Returns what the page made of it.
fn answer_with(tab: BrowserTab, answer: Answer) -> Text {
  if tab.is_visible("Mend it") { tab.click("Mend it") }
  var choices = read_answer(tab, if answer == :mirrored { :mirror } else { :half_turn }, small_gaps)
  if answer == :one_off {
    choices[(1, 0)] = if choices.get((1, 0)) == "cross" { "turn" } else { "cross" }
  }

  key_in(tab, choices)
  tab.click("Draw the line")
  tab.click("Skip to the end")
  match tab.texts(css(".outcome h3"))[0] {
    "The kolam is complete." => if tab.count(css(".praise")) == 1 { "right" } else { "helped" }
    "You used a mirror in place of a turn." => "mixed up"
    else => "slipped"
  }
}

test "each pattern counts as it was first handed in, whatever is done in two tabs" (
  second: Link,
  turns: Turns,
) {
  set_time_limit(5m)
  tabs = [open_lesson(2), open_lesson(2, pattern: second.pattern)]
  var on_board = [Link.first, second], first_tries = Map<Link, Text>()
  var tiles_at_opening: List<Text?> = [none, none]
  for (number, step) in turns {
    tab = tabs[number - 1]
    match step {
      :follow_link(link) => {
        tab.visit("/?lesson=2&pattern={link.pattern}")
        on_board[number - 1] = link
        tiles_at_opening[number - 1] = kolam_on_tile(tab, 2)
      }
      :hand_in(answer) => {
        if tab.is_visible("The kolam is complete.") {
          tab.reload()
          tiles_at_opening[number - 1] = kolam_on_tile(tab, 2)
        }

        copyable = [tiles_at_opening[number - 1], kolam_on_tile(tab, 2)]
        grade = answer_with(tab, answer)
        if grade == "right" {
          expect not first_tries.has(on_board[number - 1])
          expect not copyable.has(path(tab, ".color"))
        }

        _ = first_tries.get_or_insert(on_board[number - 1], grade)
      }
      :start_over => if tab.is_visible("Start over") and tab.is_enabled("Start over") {
        start_over(tab)
      }
      :reload => {
        tab.reload()
        tiles_at_opening[number - 1] = kolam_on_tile(tab, 2)
      }
    }

    grades = first_tries.values()
    steady = if grades == List.filled(3, "right") { ", Steady" } else { "" }
    wanted = if grades.is_empty() { untried } else { grades.join(", ") + steady }
    for either in tabs { expect row(either, :half_turn) == wanted }
  }
}
