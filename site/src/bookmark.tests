import test_tabs { BrowserTab, css, open_tab, wait }
import ./learner {
  Way, caption, crosses, fill, gap, hand_in, hidden_gaps, open_lesson, path, start_over, tile,
}

with test_tabs

test "a half-filled kolam is still there after a reload" {
  tab = open_tab(each("/", "/?lesson=2&pattern=1"))
  tab.click(gap(1, 0))
  tab.right_click(gap(2, 1))
  (shown, chosen) = (path(tab, ".shown"), path(tab, ".chosen"))
  tab.reload()
  expect path(tab, ".shown") == shown and path(tab, ".chosen") == chosen
}

test "coming back to a half-filled kolam counts as a second look" {
  tab = open_lesson(2)
  tab.right_click(gap(1, 2))
  tab.reload()
  _ = fill(tab, :half_turn)
  hand_in(tab)
  expect tab.is_visible("The kolam is complete.") and tab.count(css(".flower")) == 0
}

test "emptying the board before a reload doesn't make a second look into a first" {
  tab = open_tab(each("/", "/?lesson=1&pattern=1"))
  tab.click(gap(1, 0))
  wait(40s)
  if each(false, true) { tab.click("Look again") }
  tab.click("Undo")
  tab.reload()
  if each(false, true) { tab.reload() }
  _ = fill(tab, :mirror)
  hand_in(tab)
  expect tab.is_visible("The kolam is complete.") and tab.count(css(".flower")) == 0
}

test "a mended kolam doesn't earn its flower by being opened again from its link" {
  tab = open_lesson(2)
  _ = fill(tab, :mirror)
  hand_in(tab)
  tab.click("Mend it")
  _ = fill(tab, :half_turn)
  hand_in(tab)

  tab.reload()
  _ = fill(tab, :half_turn)
  hand_in(tab)
  expect tab.is_visible("The kolam is complete.") and tab.count(css(".flower")) == 0

  tab.visit("/?lesson=2&pattern=2")
  _ = fill(tab, :half_turn)
  hand_in(tab)
  expect tab.count(css(".flower")) == 2
}

test "a reload before the first choice keeps the pattern, and the chance of a flower" {
  tab = open_tab(each("/", "/?lesson=1&pattern=1"))
  shown = path(tab, ".shown")
  tab.reload()
  expect path(tab, ".shown") == shown
  _ = fill(tab, :mirror)
  hand_in(tab)
  expect tab.count(css(".flower")) == 2
}

test "after a kolam is finished, the next visit opens the next lesson" {
  tab = open_tab("/")
  _ = fill(tab, :mirror)
  hand_in(tab)
  tab.reload()
  expect tab.is_visible("Lesson 2 of 12")
}

test "looking at a link keeps the work that's unfinished" {
  tab = open_tab("/")
  tab.click(gap(1, 0))
  tab.visit("/?lesson=6&pattern=1")
  expect tab.is_visible("16 of 16 gaps left")
  tab.visit("/")
  expect tab.is_visible("4 of 5 gaps left")
}

test "playing a link keeps the work that's unfinished" {
  tab = open_tab("/")
  tab.click(gap(1, 0))
  tab.visit("/?lesson=2&pattern=1")
  _ = fill(tab, :half_turn)
  hand_in(tab)
  tab.visit("/")
  expect tab.is_visible("Lesson 1 of 12") and tab.is_visible("4 of 5 gaps left")
}

test "dealing a new pattern from a link keeps the work that's unfinished" {
  tab = open_tab("/")
  tab.click(gap(1, 0))
  tab.visit("/?lesson=6&pattern=1")
  tab.click("New pattern")
  tab.click(tile(1))
  expect tab.is_visible("4 of 5 gaps left")
}

test "a tab that was left open doesn't save over the work that was done in another" {
  (idle, busy) = (open_tab("/"), open_tab("/"))
  busy.click("Cross the rest")
  busy.close()
  _ = fill(idle, :mirror)
  hand_in(idle)
  idle.reload()
  expect idle.is_visible("Lesson 1 of 12") and idle.is_visible("Every gap is filled.")
}

fn waiting_tiles(tab: BrowserTab) -> List<Text> {
  tab.texts(css(".tile small:has(+ .muted)")).map(label => label.cut('.').0)
}

test "a tab keeps its choices when another makes the same ones and takes them back" {
  (a, b) = (open_lesson(11, pattern: 5), open_lesson(11, pattern: 5))
  a.click("Cross the rest")
  b.click("Cross the rest")
  b.click("Undo")
  a.reload()
  expect waiting_tiles(a) == ["11"]
  a.click(tile(11))
  expect a.is_visible("Every gap is filled.")
}

test "two versions that were alike are both kept, and going on from one leaves no copies" {
  (a, b) = (open_lesson(7, pattern: 42), open_lesson(7, pattern: 42))
  gaps_of_7 = hidden_gaps(a).map(((x, y)) => gap(x, y))
  for tab in [a, b, b] { tab.click(gaps_of_7[0]) }
  for tab in [a, b] { tab.close() }

  later = open_tab("/")
  expect later.attribute(gaps_of_7[0], "data-state") == "turn" and waiting_tiles(later) == ["7"]
  later.click(tile(7))
  later.click("Sweep it away")
  expect later.attribute(gaps_of_7[0], "data-state") == "cross"
  for next in gaps_of_7[1..3] {
    later.click(next)
    later.reload()
  }

  expect later.is_visible("11 of 14 gaps left") and waiting_tiles(later) == []
}

test "a tile says that it has work waiting, until that's taken up" {
  tab = open_lesson(2)
  tab.click(gap(1, 0))
  expect tab.name_of(tile(2)) == "Lesson 2: Half turn"

  tab.visit("/?lesson=2&pattern=2")
  tab.click("New pattern")
  expect tab.is_visible("5 of 5 gaps left")
    and tab.texts(css(".tile .muted")) == ["One in progress"]
  tab.click("Lesson 2: Half turn, one in progress")
  expect tab.is_visible("4 of 5 gaps left") and tab.count(css(".tile .muted")) == 0
}

test "a kolam that's taken up again has no flower, and once it's gone it stays gone" {
  tab = open_lesson(2)
  tab.right_click(gap(1, 2))
  tab.visit("/?lesson=6&pattern=1")
  if each(false, true) { tab.click(tile(2)) } else { tab.visit("/?lesson=2&pattern=1") }
  expect tab.is_visible("4 of 5 gaps left")
  if each(false, true) {
    _ = fill(tab, :half_turn)
    hand_in(tab)
    expect tab.is_visible("The kolam is complete.") and tab.count(css(".flower")) == 0
  } else {
    tab.click(tile(2))
    tab.click("Sweep it away")
  }

  tab.visit("/")
  expect tab.is_visible("5 of 5 gaps left") and tab.count(css(".tile .muted")) == 0
}

test "once the learner moves on from a link, a reload doesn't go back to it" {
  tab = open_lesson(2)
  tab.click("Lesson 6: Quarter turn")
  tab.reload()
  expect tab.is_visible("Lesson 6 of 12")
}

test "damaged saves don't stop the page" {
  tab = open_tab("/")
  for key in ["kolam.bookmark", "kolam.shelf", "kolam.doorstep", "kolam.pace", "kolam.record"] {
    tab.store(:local, key, `{"pattern":{"lesson":99,"seed":1}}`, is_heard: false)
  }

  tab.reload()
  expect tab.is_visible("Lesson 1 of 12")
}

// The first two lessons have the same gaps.
const gaps: List<(Int, Int)> = [(1, -2), (2, -1), (1, 0), (2, 1), (1, 2)]

type OneOrTwo = Int where 1 <= it <= 2
type GapIndex = Int where 0 <= it < 5

type Step =
  | press(GapIndex)
  | undo
  | solve
  | start_over
  | new_pattern
  | practice
  | press_tile(OneOrTwo)
  | follow_link(lesson: OneOrTwo, pattern: OneOrTwo)
  | visit_again

data Turn { tab: OneOrTwo, step: Step }
type Turns = List<Turn> where it.size <= 8

// An unfinished kolam, as the learner sees it.
data Work { title: Text, shown: Text, chosen: Text }

fn work_on(tab: BrowserTab) -> Work? {
  if tab.count(css(".gap[data-state=cross], .gap[data-state=turn]")) == 0 { return none }
  Work { title: caption(tab), shown: path(tab, ".shown"), chosen: path(tab, ".chosen") }
}

// A step may use up the work that's on its own board, and no other.
fn change_board(tab: BrowserTab, edit owed: Set<Work>, step: fn()) {
  before = work_on(tab)
  step()
  after = work_on(tab)
  if after == before { return }
  if before is some(work) { owed.swap_remove(work) }
  if after is some(work) { owed.add(work) }
}

fn leave_by(tab: BrowserTab, button: Str) {
  has_work = work_on(tab) is not none
  tab.click(button)
  if has_work { tab.click("Sweep it away") }
}

fn solve(tab: BrowserTab, edit owed: Set<Work>) {
  way = if tab.texts(css(".brief h2")) == ["Mirror"] { Way.mirror } else { :half_turn }
  for (x, y) in gaps {
    (from_x, from_y) = way.source(x, y)
    key = if crosses(path(tab, ".shown"), from_x, from_y) { "x" } else { "t" }
    change_board(tab, edit owed, () => tab.press_in(gap(x, y), key))
  }

  change_board(tab, edit owed, () => {
    tab.click("Draw the line")
    tab.click("Skip to the end")
  })
}

fn play(turns: [Turn]) {
  tabs = [open_tab("/"), open_tab("/")]
  var owed = Set<Work>()
  for Turn { tab: number, step } in turns {
    tab = tabs[number - 1]
    is_filling = tab.count(css(".gap[data-state]")) == gaps.size
    match step {
      :press(i) => if is_filling {
        change_board(tab, edit owed, () => tab.click(gap(gaps[i].0, gaps[i].1)))
      }
      :undo => change_board(tab, edit owed, () => tab.press("ctrl+z"))
      :solve => if is_filling { solve(tab, edit owed) }
      :start_over => if work_on(tab) is some(work) {
        change_board(tab, edit owed, () => start_over(tab))
        tab.reload()
        expect work_on(tab) is none
        expect caption(tab) == work.title and path(tab, ".shown") == work.shown
      }
      :new_pattern => change_board(tab, edit owed, () => leave_by(tab, "New pattern"))
      :practice => change_board(tab, edit owed, () => leave_by(tab, "Practice"))
      :press_tile(lesson) => change_board(tab, edit owed, () => leave_by(tab, tile(lesson)))
      :follow_link(lesson, pattern) => tab.visit("/?lesson={lesson}&pattern={pattern}")
      :visit_again => tab.visit("/")
    }
  }

  // On the next visit, the learner goes through all that they can find.
  for tab in tabs { tab.close() }
  later = open_tab("/")
  for lesson in 1..=2 {
    loop {
      if work_on(later) is some(work) { owed.swap_remove(work) }
      leave_by(later, tile(lesson))
      if work_on(later) is none { break }
    }
  }

  expect owed.size == 0
}

test "work is only lost by sweeping it away, whatever is done in two tabs" (turns: Turns) {
  set_time_limit(5m)
  play(turns)
}

test "a tab with nothing on its board can move on without losing another's work" {
  play([Turn { tab: 1, step: :press(0) }, Turn { tab: 2, step: :press_tile(1) }])
}

test "practice in one tab leaves another's work in the same lesson, practice or not" {
  first = each(Step.undo, :practice)
  play(
    [(1, first), (1, :press(0)), (2, :practice), (2, :press(1)), (2, :practice)].map(
      ((tab, step)) => Turn { tab, step }
    )
  )
}
