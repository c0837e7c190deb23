// What the page scrolls into view, in a real browser. test/screens.py tries more screens.
import test_tabs { BrowserTab, css, wait }
import ./learner { open_lesson, solve, tile }

with test_tabs

// A page only scrolls by whole pixels, so an edge can be out by part of one.
fn is_in_view(tab: BrowserTab, target: Str, screen_height: Int) -> Bool {
  box = tab.bounding_box(target)
  box.y > -1.0 and box.y + box.height < F64(screen_height) + 1.0
}

fn ready_to_draw(width: Int, height: Int) -> BrowserTab {
  tab = open_lesson(11, pattern: 5)
  tab.resize(width, height)
  tab.press("r")
  button = tab.bounding_box("Draw the line")
  below = button.y + button.height - F64(height)
  if below > 0.0 { tab.scroll_by(css("h1"), 0.0, below.ceil()) }
  wait(1s)
  expect is_in_view(tab, "Draw the line", height)
  tab
}

test "on a small screen, the whole board comes into view for the drawing, and then the headline" {
  set_time_limit(120s)
  (width, height) = each((667, 331), (640, 400), (844, 390), (375, 553))
  tab = ready_to_draw(width, height)
  tab.click("Draw the line")
  wait(1s)
  expect is_in_view(tab, css(".board"), height) and tab.is_focused("Skip to the end")
  if each(false, true) { tab.press("enter") } else { wait(5s) }
  expect is_in_view(tab, css(".outcome h3"), height)
}

test "at 1280 by 800, nothing moves for the drawing" {
  set_time_limit(120s)
  tab = ready_to_draw(1280, 800)
  board = tab.bounding_box(css(".board"))
  tab.click("Draw the line")
  for pause in [1s, 5s] {
    wait(pause)
    expect tab.bounding_box(css(".board")) == board and tab.bounding_box(css(".page")).y == 0.0
  }

  expect is_in_view(tab, css(".outcome h3"), 800)
}

test "on a phone, opening a lesson brings its board into view" {
  tab = open_lesson(2)
  tab.resize(360, 640)
  solve(tab)
  tab.click(each(tile(12), "Go on to lesson 3", "Practice"))
  wait(1s)
  board = tab.bounding_box(css(".board"))
  expect board.y > 0.0 and board.y + board.height < 640.0
  expect tab.is_focused(css("#symmetry"))
  expect not tab.overflows_horizontally(css("html"))
}
