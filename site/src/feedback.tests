// The answers here were worked out by hand from two patterns.
//
// In lesson 2's, the lines turn at (-1, -2) and cross at (-1, 2), and the rest of the half is the
// same either way up. In lesson 6's, they cross at (-2, -3) and turn at (-3, -2), and the rest of
// the quarter is the same on each side of its diagonal.
import test_tabs { BrowserTab, css }
import ./learner { fill, gap, hand_in, hidden_gaps, open_lesson, path }

with test_tabs

fn marks(tab: BrowserTab, kind: Str) -> List<(Int, Int)> {
  hidden_gaps(tab).filter(((x, y)) => {
    tab.count(css(".board g[transform='translate({x * 10} {y * 10})'] .{kind}")) == 1
  })
}

fn explanation(tab: BrowserTab) -> Text { tab.texts(css(".explanation p"))[0] }

test "mirroring a half turn is named, and each gap that it changed is marked" {
  tab = open_lesson(2)
  _ = fill(tab, :mirror)
  hand_in(tab)
  expect tab.is_focused(css("h3", text: "You used a mirror in place of a turn."))
  expect tab.texts(css(".parts dt")) == ["Right half"]
  expect tab.texts(css(".parts dd")) == ["All mirrored, not turned"]
  expect marks(tab, "mix-up") == [(1, -2), (1, 2)] and marks(tab, "slip") == []
}

test "a mistake is traced to the gap that it should have come from, and the one that it did" {
  tab = open_lesson(2)
  _ = fill(tab, :mirror)
  hand_in(tab)
  tab.click("Mistake: Row 3, between columns 2 and 3")
  expect explanation(tab)
    == "A half turn carries the green gap here, so the lines should turn. "
      + "A mirror would carry the dotted one here, where they cross, as yours do."
  expect path(tab, ".intended .trail") == "M-10 -20A22.36 22.36 0 0 1 10 20"
  expect path(tab, ".mistaken .trail") == "M-10 20L10 20"
}

test "a slip isn't blamed on a mirror, and a mix-up is explained before it" {
  tab = open_lesson(2)
  _ = fill(tab, :half_turn)
  tab.click(gap(1, 0))
  tab.click(gap(1, 2))
  hand_in(tab)
  expect tab.is_visible("2 gaps to mend")
  expect tab.texts(css(".parts dd")) == ["1 gap as if mirrored, and 1 slip"]
  expect marks(tab, "mix-up") == [(1, 2)] and marks(tab, "slip") == [(1, 0)]
  expect tab.is_visible("Row 3, between columns 2 and 3")

  tab.click(gap(1, 0))
  expect explanation(tab)
    == "A half turn carries the green gap here, so the lines should cross. Yours turn."
  expect tab.count(css(".mistaken")) == 0
}

test "mirroring a quarter turn spoils two quarters, and leaves the far one right" {
  tab = open_lesson(6)
  _ = fill(tab, :two_mirrors)
  hand_in(tab)
  expect tab.texts(css(".parts dt")) == ["Top right", "Bottom right", "Bottom left"]
  expect tab.texts(css(".parts dd"))
    == ["All mirrored, not turned", "Correct", "All mirrored, not turned"]
  expect marks(tab, "mix-up") == [(2, -3), (3, -2), (-3, 2), (-2, 3)]
  expect path(tab, ".intended .trail") == "M-30 -20A36.06 36.06 0 0 1 20 -30"

  tab.click(gap(-2, 3))
  expect explanation(tab)
    == "A quarter turn carries the green gap here, so the lines should turn. "
      + "A mirror would carry the dotted one here, where they cross, as yours do."
  expect path(tab, ".intended .trail") == "M-30 -20A36.06 36.06 0 0 0 -20 30"
}

test "turning in place of a mirror is named too" {
  tab = open_lesson(3)
  _ = fill(tab, :half_turn)
  hand_in(tab)
  expect tab.is_visible("You used a turn in place of a mirror.")
  expect tab.texts(css(".parts dd")) == ["All turned, not mirrored"]
}

test "turning in place of two mirrors spoils two quarters, and leaves the far one right" {
  tab = open_lesson(5)
  _ = fill(tab, :quarter_turn)
  hand_in(tab)
  expect tab.is_visible("You used a turn in place of a mirror.")
  expect tab.texts(css(".parts dd"))
    == ["All turned, not mirrored", "Correct", "All turned, not mirrored"]
}

test "one quarter that's all mirrored is named, but a single gap is only as if it were" {
  tab = open_lesson(6)
  _ = fill(tab, :quarter_turn)
  tab.click(gap(2, -3))
  tab.click(gap(0, 1))
  is_whole = each(false, true)
  if is_whole { tab.click(gap(3, -2)) }
  hand_in(tab)
  (headline, top_right) = if is_whole {
    ("You used a mirror in place of a turn.", "All mirrored, not turned")
  } else {
    ("2 gaps to mend", "1 gap as if mirrored")
  }

  expect tab.texts(css("h3")) == [headline]
  expect tab.texts(css(".parts dd")) == [top_right, "Correct", "1 slip"]
  expect tab.texts(css(".parts .success")) == ["Correct"]
}

test "a right answer has no marks, and its loops are counted" {
  tab = open_lesson(2)
  _ = fill(tab, :half_turn)
  hand_in(tab)
  expect tab.count(css(".mark")) == 0 and tab.count(css(".board .line")) == 1
  expect tab.is_visible("One unbroken line goes round all 9 dots.")
}

test "a kolam of several loops says how many" {
  tab = open_lesson(6)
  _ = fill(tab, :quarter_turn)
  hand_in(tab)
  loops = tab.count(css(".board .line"))
  expect loops > 1 and tab.is_visible("{loops} closed loops go round its 16 dots.")
}
