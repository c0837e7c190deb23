// The fade of the shown portion, and its pace.
import test_tabs { wait }
import ./learner {
  gap, hand_in, hidden_gaps, is_fading, is_gone, is_in_full_view, key_in, open_lesson, path,
  read_answer, shows_one_flower, solve, tile,
}

with test_tabs

test "the portion waits for a first choice, and later ones don't put off its fading" {
  tab = open_lesson(2)
  wait(10m)
  expect is_in_full_view(tab) and not is_fading(tab) and tab.is_disabled("Look again")

  tab.click(gap(1, 0))
  wait(39s)
  tab.click(gap(1, 2))
  expect is_fading(tab)
  wait(1s)
  expect is_gone(tab)
  expect tab.is_visible("The shown half has faded. Go on from memory, or look again.")
}

test "looking again brings the same portion back until the next choice" {
  tab = open_lesson(2)
  shown = path(tab, ".shown")
  tab.click(gap(1, 0))
  wait(each(30s, 50s))
  tab.click("Look again")
  wait(10m)
  expect path(tab, ".shown") == shown and not is_fading(tab)

  tab.click(gap(1, 2))
  wait(39s)
  expect is_fading(tab)
}

test "each pace takes its own time" {
  (label, time) = each(("Slowly", 40s), ("Quickly", 10s), ("At once", 1s))
  tab = open_lesson(2)
  tab.click(label)
  tab.click(gap(1, 0))
  wait(time - 100ms)
  expect is_fading(tab)
  wait(100ms)
  expect is_gone(tab)
}

test "a pace that's chosen during a fade is used after a second look, and is remembered" {
  tab = open_lesson(2)
  tab.click(gap(1, 0))
  tab.click("Quickly")
  tab.click("Look again")
  tab.click(gap(1, 2))
  wait(9s)
  expect is_fading(tab)
  wait(1s)
  expect is_gone(tab)

  tab.reload()
  expect tab.attribute("Quickly", "aria-pressed") == "true"
}

test "a fade goes on at the pace it began with, and a new pace waits for the next" {
  notice = "The new pace starts with the next fade."
  tab = open_lesson(7, pattern: 42)
  gaps = hidden_gaps(tab)
  answer = read_answer(tab, :half_turn, gaps)
  tab.click(gap(gaps[0].0, gaps[0].1))
  wait(2s)
  expect not tab.is_visible(notice)
  tab.click("At once")
  expect tab.attribute("At once", "aria-pressed") == "true"
  wait(37.9s)
  expect is_fading(tab) and tab.is_visible(notice)
  wait(100ms)
  expect is_gone(tab) and not tab.is_visible(notice)

  key_in(tab, answer)
  hand_in(tab)
  expect tab.is_visible("Lesson 7: Half turn, finished with a flower")

  tab.click("New pattern")
  tab.click("Cross the rest")
  wait(900ms)
  expect is_fading(tab) and not tab.is_visible(notice)
  wait(100ms)
  expect is_gone(tab)
}

test "a change of pace in either tab is saved at once, and is no second look" {
  (tab, other) = (open_lesson(2), open_lesson(1))
  tab.right_click(gap(1, 2))
  wait(30s)
  label = each("Quickly", "At once")
  if each(false, true) { tab.click(label) } else { other.click(label) }
  wait(2s)
  for either in [tab, other] { expect either.attribute(label, "aria-pressed") == "true" }
  expect is_fading(tab)
  solve(tab)
  expect tab.name_of(tile(2)) == "Lesson 2: Half turn, finished with a flower"
  expect shows_one_flower(tab)
}
