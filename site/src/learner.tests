// Plays the page as a learner would, by reading the drawing. This shares no code with the rules.
import test_tabs { BrowserTab, css, open_tab }

pub fn open_lesson(lesson: Int, pattern: Int = 1) -> BrowserTab {
  open_tab("/?lesson={lesson}&pattern={pattern}")
}

pub fn gap(x: Int, y: Int) -> Text { css("#gap_{x}_{y}") }

pub fn path(tab: BrowserTab, selector: Str) -> Text {
  tab.attribute(css(".board {selector}"), "d") else panic("{selector} has no path")
}

// A line that crosses runs straight through the middle of its gap.
pub fn crosses(drawing: Str, x: Int, y: Int) -> Bool { drawing.contains("L{x * 10} {y * 10}L") }

// A line that turns bends past the gap on each side of it.
pub fn turns_in_row(drawing: Str, x: Int, y: Int) -> Bool {
  (left, right, top, bottom) = (x * 10 - 5, x * 10 + 5, y * 10 - 5, y * 10 + 5)
  drawing.contains("M{left} {top}A7.07 7.07 0 0 1 {left} {bottom}")
    and drawing.contains("M{right} {bottom}A7.07 7.07 0 0 1 {right} {top}")
}
