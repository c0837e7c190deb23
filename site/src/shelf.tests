// Plays at random in two tabs, beside a plain model of the README's rules for unfinished kolams.
import test_tabs { BrowserTab, open_tab }
import ./learner {
  caption, gap, key_in, path, read_answer, small_gaps, start_over, stated_way, tile, waiting_tiles,
}

with test_tabs

type OneOrTwo = Int where 1 <= it <= 2
type GapIndex = Int where 0 <= it < 5

type Step =
  | press(GapIndex)
  | cross_the_rest
  | undo
  | solve
  | start_over
  | new_pattern
  | practice
  | press_tile(OneOrTwo)
  | follow_link(lesson: OneOrTwo, pattern: OneOrTwo)
  | visit_again

type Turns = List<(OneOrTwo, Step)> where it.size <= 8

// An unfinished kolam, as the learner sees it.
data Work { title: Text, shown: Text, chosen: Text }

fn work_on(tab: BrowserTab) -> Work {
  Work { title: caption(tab), shown: path(tab, ".shown"), chosen: path(tab, ".chosen") }
}

// Two versions may look alike, so each has a number. A pattern that was dealt has no link.
data Version { number: Int, link: Text?, work: Work, is_begun: Bool = false }

fn Version.lesson(self) -> Int {
  @work.title.words().list().filter_map(word => word.to_int())[0]
}

// What should be saved, with the one that was played last at the end.
data Model { saved: List<Version> = [], versions_made: Int = 0 }

// A tab, and the version that it shows. That's none once its kolam is finished.
data Player { tab: BrowserTab, board: Version? = none }

fn Model.version_on(edit self, tab: BrowserTab, link: Text?) -> Version {
  @versions_made += 1
  Version { number: @versions_made, link, work: work_on(tab) }
}

// A step may use up the version that's on its own board, and no other that has been begun.
fn Model.replace_board(edit self, edit player: Player, next: Version?) {
  number = player.board?.number
  @saved.retain(version => {
    version.is_begun and version.number != number and version.number != next?.number
  })

  if next is some(version) { @saved.push(version) }
  player.board = next
}

fn Model.waiting(self, player: Player) -> List<Version> {
  @saved.filter(version => version.is_begun and version.number != player.board?.number)
}

fn Model.deal(edit self, edit player: Player) {
  dealt = @version_on(player.tab, none)
  expect dealt.work.chosen == ""
  @replace_board(edit player, dealt)
}

// The page has just been loaded.
fn Model.arrive(edit self, edit player: Player) {
  address = player.tab.address()
  link: Text? = if address.contains("lesson") { address } else { none }
  player.board = @saved.last_where(version => link is none or version.link == link)
  if player.board is some(version) {
    expect work_on(player.tab) == version.work
  } else if link is none {
    @deal(edit player)
  } else {
    player.board = @version_on(player.tab, link)
    expect player.board?.work.chosen == ""
  }
}

// The learner has just tried to change their choices.
fn Model.go_on(edit self, edit player: Player) {
  before = copy player.board else return
  after = Version { ..@version_on(player.tab, before.link), is_begun: true }
  if after.work != before.work { @replace_board(edit player, after) }
}

fn Player.has_choices(self) -> Bool { (@board?.work.chosen else "") != "" }

fn Player.leave_by(self, button: Str) {
  @tab.click(button)
  if @has_choices() { @tab.click("Sweep it away") }
}

fn Model.press_tile(edit self, edit player: Player, lesson: Int) {
  player.leave_by(tile(lesson))
  waiting = @waiting(player).last_where(version => version.lesson() == lesson)
    else return @deal(edit player)
  expect work_on(player.tab) == waiting.work
  @replace_board(edit player, waiting)
}

fn Model.take_step(edit self, edit player: Player, step: Step) {
  tab = copy player.tab
  has_small_grid = (player.board?.lesson() else 3) <= 2
  match step {
    :press(i) => if has_small_grid {
      tab.click(gap(small_gaps[i].0, small_gaps[i].1))
      @go_on(edit player)
    }
    :cross_the_rest | :undo => {
      tab.press(if step == :undo { "ctrl+z" } else { "r" })
      @go_on(edit player)
    }
    :solve => if has_small_grid {
      key_in(tab, read_answer(tab, stated_way(tab), small_gaps))
      tab.click("Draw the line")
      tab.click("Skip to the end")
      @replace_board(edit player, none)
    }
    :start_over => if player.has_choices() and copy player.board is some(before) {
      start_over(tab)
      @go_on(edit player)
      tab.reload()
      @arrive(edit player)
      expect work_on(tab) == Work { ..before.work, chosen: "" }
    }
    :new_pattern | :practice => {
      player.leave_by(if step == :practice { "Practice" } else { "New pattern" })
      @deal(edit player)
    }
    :press_tile(lesson) => @press_tile(edit player, lesson)
    :follow_link(lesson, pattern) => {
      tab.visit("/?lesson={lesson}&pattern={pattern}")
      @arrive(edit player)
    }
    :visit_again => {
      tab.visit("/")
      @arrive(edit player)
    }
  }
}

fn Model.open_player(edit self) -> Player {
  var player = Player { tab: open_tab("/") }
  @arrive(edit player)
  player
}

fn Model.expect_tiles(self, player: Player) {
  lessons = Set.of(@waiting(player).map(version => version.lesson()))
  expect waiting_tiles(player.tab) == lessons.keys().sorted()
}

fn play(turns: [(OneOrTwo, Step)]) {
  var model = Model {}
  var players = [model.open_player(), model.open_player()]
  for (number, step) in turns {
    model.take_step(edit players[number - 1], step)
    for player in players { model.expect_tiles(player) }
  }

  // On the next visit, the learner goes through all that's waiting, and then no more is.
  for player in players { player.tab.close() }
  var later = model.open_player()
  loop {
    model.expect_tiles(later)
    model.press_tile(edit later, model.waiting(later).first()?.lesson() else break)
  }
}

test "work is only lost by sweeping it away, whatever is done in two tabs" (turns: Turns) {
  set_time_limit(5m)
  play(turns)
}

test "a tab with nothing on its board can move on without losing another's work" {
  play([(1, :press(0)), (2, :press_tile(1))])
}

test "practice in one tab leaves another's work in the same lesson, practice or not" {
  first = each(Step.undo, :practice)
  play([(1, first), (1, :press(0)), (2, :practice), (2, :press(1)), (2, :practice)])
}

test "a version outlasts whatever another tab does with one that's alike" {
  last = each(Step.press(0), :undo, :solve, :start_over, :new_pattern, :press_tile(1))
  play([(1, :press(0)), (2, :press(0)), (2, last)])
}

test "a kolam that was emptied outlasts whatever is done in another tab" {
  emptying = each(Step.undo, :start_over)
  last = each(Step.press(0), :solve, :new_pattern, :visit_again)
  play([(2, :follow_link(2, 1)), (1, :press(0)), (1, emptying), (2, last)])
}

test "a version that two tabs show is replaced or swept away by either" {
  opening = each(Step.visit_again, :press_tile(1))
  (number, last) = (each(OneOrTwo(1), 2), each(Step.press(1), :new_pattern))
  play([(1, :press(0)), (2, opening), (number, last)])
}
