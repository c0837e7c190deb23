// This needs a real browser, since it's the style sheets that put the buttons in their places.
import test_tabs { BrowserTab, css }
import ./learner { gap, open_lesson }

with test_tabs

// Where a gap is drawn, in pixels from the corner of a board with four dots to a side.
fn pixel(tab: BrowserTab, x: Int, y: Int) -> (F64, F64) {
  width = tab.bounding_box(css(".board")).width
  (width * F64(46 + 10 * x) / 92.0, width * F64(46 + 10 * y) / 92.0)
}

test "each gap is pressed where it's drawn" {
  tab = open_lesson(6)
  tab.resize(each(390, 1280), 800)
  expect tab.attribute(css(".board svg"), "viewBox") == "-46 -46 92 92"
  for (x, y) in [(2, -3), (3, 0), (-3, 2), (0, 1)] {
    (left, top) = pixel(tab, x, y)
    tab.point_at(css(".board"), left, top)
    tab.pointer_down()
    tab.pointer_up()
    expect tab.attribute(gap(x, y), "data-state") == "cross"
  }
}
