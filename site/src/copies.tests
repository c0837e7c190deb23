// It's the style sheets that move each copy, so these measure where a real browser puts them. They
// see where a copy comes to rest, and test/styles.py watches how it gets there.
import test_tabs { BrowserTab, css }
import ./learner { Way, fill, hand_in, open_lesson }

with test_tabs

// Where the middle of each match is, in hundredths of a drawing's width from its middle.
fn places(tab: BrowserTab, drawing: Str, selector: Str) -> List<(F64, F64)> {
  frame = tab.bounding_box(css("{drawing} > svg"))
  tab.bounding_boxes(css("{drawing} {selector}")).map(
    box => (
      100.0 * (box.x + box.width / 2.0 - frame.x) / frame.width - 50.0,
      100.0 * (box.y + box.height / 2.0 - frame.y) / frame.height - 50.0,
    )
  )
}

// Where a place's copies belong, going clockwise from the portion that's shown.
fn copies_of(place: (F64, F64), way: Way) -> List<(F64, F64)> {
  (x, y) = place
  match way {
    :mirror => [(-x, y)]
    :half_turn => [(-x, -y)]
    :two_mirrors => [(-x, y), (-x, -y), (x, -y)]
    :quarter_turn => [(-y, x), (-x, -y), (y, -x)]
  }
}

fn expect_near(found: [(F64, F64)], wanted: [(F64, F64)]) {
  expect found.size == wanted.size
  for i, (x, y) in found {
    expect (x - wanted[i].0).abs() < 0.5
    expect (y - wanted[i].1).abs() < 0.5
  }
}

test "the bird's copies land where the lesson says, and the right way up" {
  set_time_limit(120s)
  (lesson, way) = each((1, Way.mirror), (2, :half_turn), (5, :two_mirrors), (6, :quarter_turn))
  tab = open_lesson(lesson)
  for feature in [".bird", ".legs", ".details"] {
    original = places(tab, ".example", ".original {feature}")[0]

    // On an axis or a diagonal, a mirror and a turn would take it to the same place.
    expect original.0 < -1.0 and original.1.abs() > 1.0 and (original.0 - original.1).abs() > 1.0
    expect_near(places(tab, ".example", ".copied {feature}"), copies_of(original, way))
  }
}

test "the answer and the other method cover each hidden part of the board" {
  set_time_limit(120s)
  (lesson, way, other) = each(
    (1, Way.mirror, "If turned"),
    (2, :half_turn, "If mirrored"),
    (5, :two_mirrors, "If turned"),
    (6, :quarter_turn, "If mirrored"),
  )
  tab = open_lesson(lesson)
  shown = places(tab, ".board", ".shown")[0]
  _ = fill(tab, way)
  hand_in(tab)
  for button in ["The answer", other] {
    tab.click(button)
    expect_near(places(tab, ".board", ".copied"), copies_of(shown, way))
  }
}

test "the shade lies under the shown portion, and the mirrors stand on its edge" {
  set_time_limit(120s)
  (lesson, shade, has_two_mirrors) = each((1, (-25.0, 0.0), false), (5, (-25.0, -25.0), true))
  tab = open_lesson(lesson)
  for drawing in [".board", ".example"] {
    expect_near(places(tab, drawing, ".shade"), [shade])
    expect_near(places(tab, drawing, ".mirror"), [(0.0, 0.0)])
    mirror = tab.bounding_box(css("{drawing} .mirror"))
    expect mirror.height > 0.9 * tab.bounding_box(css(drawing)).height
    expect (mirror.width > mirror.height / 2.0) == has_two_mirrors
  }
}
