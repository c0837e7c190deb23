// Plays the page as a learner would, by reading the drawing. This shares no code with the rules.
import test_tabs { BrowserTab, css, open_tab, wait }

pub fn open_lesson(lesson: Int, pattern: Int = 1) -> BrowserTab {
  open_tab("/?lesson={lesson}&pattern={pattern}")
}

pub fn gap(x: Int, y: Int) -> Text { css("#gap_{x}_{y}") }

// The hidden gaps of the first two lessons, in reading order.
pub const small_gaps: List<(Int, Int)> = [(1, -2), (2, -1), (1, 0), (2, 1), (1, 2)]

pub fn tile(lesson: Int) -> Text { css("nav li:nth-child({lesson}) button") }

pub fn kolam_on_tile(tab: BrowserTab, lesson: Int) -> Text? {
  line = css("nav li:nth-child({lesson}) .flour")
  if tab.count(line) == 1 { tab.attribute(line, "d") } else { none }
}

// The lessons whose tiles say "One in progress".
pub fn waiting_tiles(tab: BrowserTab) -> List<Int> {
  tab.texts(css(".tile small:has(+ .muted)")).map(label => {
    label.cut('.').0.to_int() else panic("{label} has no number")
  })
}

pub fn path(tab: BrowserTab, selector: Str) -> Text {
  tab.attribute(css(".board {selector}"), "d") else panic("{selector} has no path")
}

// How well the shown portion can be seen.
pub fn is_in_full_view(tab: BrowserTab) -> Bool {
  tab.count(css(".board .shown:not(.fading)")) == 1
}

pub fn is_fading(tab: BrowserTab) -> Bool { tab.count(css(".board .shown.fading")) == 1 }
pub fn is_gone(tab: BrowserTab) -> Bool { tab.count(css(".board .shown")) == 0 }

// A line that crosses runs straight through the middle of its gap.
pub fn crosses(drawing: Str, x: Int, y: Int) -> Bool { drawing.contains("L{x * 10} {y * 10}L") }

// A line that turns bends past the gap on each side of it.
pub fn turns_in_row(drawing: Str, x: Int, y: Int) -> Bool {
  (left, right, top, bottom) = (x * 10 - 5, x * 10 + 5, y * 10 - 5, y * 10 + 5)
  drawing.contains("M{left} {top}A7.07 7.07 0 0 1 {left} {bottom}")
    and drawing.contains("M{right} {bottom}A7.07 7.07 0 0 1 {right} {top}")
}

// The gaps in the first four rows of lesson 9's grid, with an x for each one that's crossed.
pub fn top_rows(drawing: Str) -> Text {
  rows: List<(Int, List<Int>)> = [(-5, [0]), (-4, [-1, 1]), (-3, [-2, 0, 2]), (-2, [-3, -1, 1, 3])]
  rows
    .map(((y, xs)) => xs.map(x => if crosses(drawing, x, y) { "x" } else { "-" }).join(""))
    .join(" ")
}

// Where the gap at (x, y) is copied from, by each way of completing a pattern.
pub type Way = mirror | half_turn | two_mirrors | quarter_turn

pub fn Way.source(self, x: Int, y: Int) -> (Int, Int) {
  match self {
    :mirror => (-x, y)
    :half_turn => (-x, -y)
    :two_mirrors => (-x.abs(), -y.abs())
    :quarter_turn => if x <= 0 and y <= 0 { (x, y) } else { @source(y, -x) }
  }
}

// What the page calls the symmetry that's on the board.
pub fn title(tab: BrowserTab) -> Text { tab.texts(css(".brief h2"))[0] }

// The line above that, such as "Lesson 4 of 12".
pub fn caption(tab: BrowserTab) -> Text { tab.texts(css(".brief small"))[0] }

pub fn stated_way(tab: BrowserTab) -> Way {
  match title(tab) {
    "Mirror" => :mirror
    "Half turn" => :half_turn
    "Two mirrors" => :two_mirrors
    "Quarter turn" => :quarter_turn
    else => panic("no symmetry is called {title(tab)}")
  }
}

pub fn hidden_gaps(tab: BrowserTab) -> List<(Int, Int)> {
  var gaps = List<(Int, Int)>()
  for y in -6..=6 {
    for x in -6..=6 {
      if (x + y) % 2 != 0 and tab.count(gap(x, y)) == 1 { gaps.push((x, y)) }
    }
  }

  gaps
}

// Fills in every hidden gap from the portion that's drawn, and returns those that it crossed.
pub fn fill(tab: BrowserTab, way: Way) -> List<(Int, Int)> {
  shown = path(tab, ".shown")
  var crossed = List<(Int, Int)>()
  for (x, y) in hidden_gaps(tab) {
    (from_x, from_y) = way.source(x, y)
    if crosses(shown, from_x, from_y) { crossed.push((x, y)) } else { tab.right_click(gap(x, y)) }
  }

  // After mending, the crossings may all be there already.
  if not tab.is_visible("Every gap is filled.") { tab.click("Cross the rest") }
  crossed
}

// Reads "cross" or "turn" for each of these gaps from the portion that's drawn.
pub fn read_answer(tab: BrowserTab, way: Way, gaps: [(Int, Int)]) -> Map<(Int, Int), Text> {
  shown = path(tab, ".shown")
  Map.of(gaps, ((x, y)) => {
    (from_x, from_y) = way.source(x, y)
    ((x, y), if crosses(shown, from_x, from_y) { "cross" } else { "turn" })
  })
}

// Unlike `fill`, this replaces what's in a gap, and works once the portion has faded.
pub fn key_in(tab: BrowserTab, answer: Map<(Int, Int), Text>) {
  for (x, y), choice in answer {
    tab.press_in(gap(x, y), if choice == "cross" { "x" } else { "t" })
  }
}

pub fn hand_in(tab: BrowserTab) {
  tab.click("Draw the line")
  wait(6s)
}

pub fn solve(tab: BrowserTab) {
  _ = fill(tab, stated_way(tab))
  hand_in(tab)
}

// A flower that has just been earned is drawn twice, beside the praise and on its lesson's tile.
pub fn shows_one_flower(tab: BrowserTab) -> Bool {
  [".praise .flower", ".tile .flower", ".flower"].map(place => tab.count(css(place))) == [1, 1, 2]
}

pub fn shows_no_flower(tab: BrowserTab) -> Bool { tab.count(css(".flower")) == 0 }

// A row of the record as it's read out, such as "helped, right". The rows go in Way's order.
pub fn row(tab: BrowserTab, way: Way) -> Text {
  cell = ".record dl > :nth-child({Int(way) + 1}) dd"
  tries = List.filled_by(tab.count(css("{cell} li")), i => {
    tab.name_of(css("{cell} li:nth-child({i + 1}) [role=img]"))
  })

  (tries + tab.texts(css("{cell} > span"))).join(", ")
}

pub fn rows(tab: BrowserTab) -> List<Text> { Way.all.map(way => row(tab, way)) }

pub const untried: Text = "Not tried yet"

pub fn main_button(tab: BrowserTab) -> Text { tab.texts(css(".panel .primary")).join(", ") }

pub fn start_over(tab: BrowserTab) {
  tab.click("Start over")
  tab.click("Sweep it away")
}
