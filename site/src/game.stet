// The round that's being played.
import widgets/dialog
import ./bookmark { Bookmark }
import ./dealer
import ./doorstep { Doorstep }
import ./flower
import ./grid { Point }
import ./kolam { Choice }
import ./lessons { Lesson }
import ./loops
import ./practice
import ./progress
import ./record { Record }
import ./review
import ./round { Round }
import ./symmetry { Symmetry }

pub var round = first_round()

fn first_round() -> Round {
  from = dealer.opening_round()
  Round(from, is_flower_ruled_out: flower.is_ruled_out_at_opening(from))
}

pub live pattern = @round.pattern
pub live is_practice = @round.is_practice
pub live attempt = @round.attempt
pub live stage = @round.stage
pub live can_earn_flower = @round.can_earn_flower()
pub live can_undo = @round.can_undo()
pub live can_start_over = @round.can_start_over()
pub live puzzle = @attempt.puzzle
pub live gaps_left = @attempt.open_gaps().size

pub live drawn = @round.drawn()
pub live lines = @drawn.map(kolam => loops.trace(kolam)) else []
pub live mistakes = @round.mistakes()

// A right kolam is finished at its hand-in, but the page only says so once its line is drawn.
pub live is_marked_finished = @stage == :marked and @round.finished() is not none

// A view with this key starts afresh for a new pattern, and for one that's started over.
var times_started_over = 0
pub live deal = (@pattern, @times_started_over)

// A hand-in is saved before its line is drawn, and nothing may give the verdict away meanwhile.
var doorstep_before_drawing = Doorstep()
var record_before_drawing = Record()

pub live shown_doorstep = if @stage == :drawing {
  @doorstep_before_drawing
} else {
  progress.doorstep
}

pub live shown_record = if @stage == :drawing { @record_before_drawing } else { progress.record }

// The loops are drawn together, so the longest one sets the time.
pub live drawing_time = 1.5s + 25ms * (@lines.map(line => line.size).max() else 0)

live bookmark = @round.bookmark()

// This round as it stands on the shelf. It's the only bookmark that this tab may take down.
var shelved = progress.bookmark_of(@round.pattern)

// The round when it was last opened or saved. Until it changes, it's still the same version.
var settled = @bookmark

task keep_bookmark {
  restart on @bookmark

  // Opening a kolam isn't playing it, so that only saves a deal that a reload couldn't find again.
  can_be_found = @shelved is not none or dealer.linked_pattern() is not none
  if @bookmark == @settled and can_be_found { return }
  @shelved = progress.save_version(@shelved, @bookmark)
  @settled = @bookmark
}

pub fn has_work_waiting(lesson: Lesson) -> Bool {
  dealer.waiting_round(lesson, @shelved) is not none
}

pub fn choose(gap: Point, choice: Choice?) { @round.choose(gap, choice) }

// An open gap is crossed first, since most gaps are.
pub fn toggle(gap: Point) {
  choose(gap, if @attempt.choices.get(gap) == :cross { :turn } else { :cross })
}

pub fn cross_the_rest() { @round.cross_the_rest() }
pub fn take_back() { @round.take_back() }
pub fn look_again() { @round.look_again() }
pub fn end_fade() { @round.end_fade() }

pub fn hand_in() {
  if @stage != :filling { return }
  @doorstep_before_drawing = progress.doorstep
  @record_before_drawing = progress.record
  @round.hand_in(flower.is_ruled_out_at_hand_in(@round.pattern))
  progress.save_hand_in(@round)
  if Window.matches_media("(prefers-reduced-motion)") { end_drawing() }
}

task draw_the_line {
  run while @stage == :drawing

  await sleep(@drawing_time)
  end_drawing()
}

pub fn end_drawing() { @round.end_drawing() }

pub fn mend() {
  @round.mend()
  review.reset()
}

// Goes back to the lesson's unfinished kolam if it has one, and otherwise deals a new pattern.
pub action open_lesson(lesson: Lesson) {
  skip if running

  if not await may_sweep() { return }
  waiting = dealer.waiting_round(lesson, @shelved)
  start(waiting else Bookmark { pattern: dealer.another_pattern(lesson, @puzzle) })
}

pub action new_pattern() {
  skip if running

  if not await may_sweep() { return }
  start(Bookmark {
    pattern: dealer.another_pattern(@pattern.lesson, @puzzle),
    is_practice: @is_practice,
  })
}

// This always deals a new pattern, so any work that's waiting in the lesson stays on its tile.
pub action start_practice(except: Symmetry? = none) {
  skip if running

  if not await may_sweep() { return }
  lesson = practice.next_lesson(progress.record, except)
  start(Bookmark { pattern: dealer.another_pattern(lesson, @puzzle), is_practice: true })
}

// The round stays on the board, so its link stays too, and keep_bookmark saves it as usual.
pub action start_over() {
  skip if running

  // It saves nothing itself, so it's no try and leaves the doorstep alone.
  claim never uses Storage

  if not await agrees_to_sweep() { return }
  @round.start_over()
  @times_started_over += 1
  present_round()
}

// A kolam that's still being drawn is marked first, since only a wrong one has anything to lose.
fn may_sweep() -> Bool {
  end_drawing()
  if @is_marked_finished or @attempt.choices.is_empty() { return true }
  await agrees_to_sweep()
}

fn agrees_to_sweep() -> Bool {
  await dialog.confirm(
    "Sweep this kolam away?",
    detail: "It isn't finished, and the gaps that you've filled will be lost.",
    accept: "Sweep it away",
    decline: "Keep going",
  )
}

fn start(from: Bookmark) {
  dealer.forget_link()
  @round = Round(from)
  progress.replace_bookmark(@shelved, copy from)
  @shelved = from
  @settled = @bookmark
  present_round()
}

fn present_round() {
  review.reset()
  Window.focus("symmetry")
  Window.scroll_to("top")
}
