import test_tabs { BrowserTab, css, wait }
import ./learner { gap, open_lesson, path }

with test_tabs

fn is_shown(tab: BrowserTab) -> Bool { tab.count(css(".board .shown")) == 1 }
fn is_fading(tab: BrowserTab) -> Bool { tab.count(css(".board .shown.fading")) == 1 }

test "the portion waits for a first choice, and later ones don't put off its fading" {
  tab = open_lesson(2)
  wait(10m)
  expect is_shown(tab) and not is_fading(tab) and tab.is_disabled("Look again")

  tab.click(gap(1, 0))
  wait(39s)
  tab.click(gap(1, 2))
  expect is_fading(tab)
  wait(1s)
  expect not is_shown(tab)
  expect tab.is_visible("The shown half has faded. Go on from memory, or look again.")
}

test "looking again brings the same portion back until the next choice" {
  tab = open_lesson(2)
  shown = path(tab, ".shown")
  tab.click(gap(1, 0))
  wait(each(30s, 50s))
  tab.click("Look again")
  wait(10m)
  expect path(tab, ".shown") == shown and not is_fading(tab)

  tab.click(gap(1, 2))
  wait(39s)
  expect is_fading(tab)
}

test "each pace takes its own time" {
  (label, time) = each(("Slowly", 40s), ("Quickly", 10s), ("At once", 1s))
  tab = open_lesson(2)
  tab.click(label)
  tab.click(gap(1, 0))
  wait(time - 100ms)
  expect is_fading(tab)
  wait(100ms)
  expect not is_shown(tab)
}

test "the pace can be changed during a fade, and is remembered" {
  tab = open_lesson(2)
  tab.click(gap(1, 0))
  tab.click("Quickly")
  tab.click(gap(1, 2))
  wait(9s)
  expect is_fading(tab)
  wait(1s)
  expect not is_shown(tab)

  tab.reload()
  expect tab.attribute("Quickly", "aria-pressed") == "true"
}
