// The round that's being played.
import extra/undo
import widgets/dialog
import ./attempt { Attempt }
import ./bookmark { Bookmark }
import ./dealer
import ./grid { Point }
import ./kolam { Choice }
import ./lessons { Lesson }
import ./loops
import ./marking
import ./progress
import ./review
import ./sight { Pace }

pub type Stage = filling | drawing | marked

var opening = dealer.opening_round()
pub var pattern = @opening.pattern
pub var attempt = @opening.attempt()
pub var stage = Stage.filling

// This is true until the learner looks again or mends a mistake. Coming back to a half-filled
// kolam shows its portion again, so that counts too.
pub var is_unaided = @attempt.choices.is_empty()

var history = undo.History<Attempt>.new()

pub live puzzle = @attempt.puzzle
pub live gaps_left = @attempt.open_gaps().size
pub live can_undo = @history.can_undo()

// The learner's own kolam, once they've handed it in.
pub live drawn = if @stage == :filling { none } else { @attempt.finished() }
pub live lines = @drawn.map(kolam => loops.trace(kolam)) else []
pub live mistakes = @drawn.map(kolam => marking.mistakes(@puzzle, kolam)) else []
pub live is_solved = @stage == :marked and @mistakes.is_empty()

// The loops are drawn together, so the longest one sets the time.
pub live drawing_time = 1.5s + 25ms * (@lines.map(line => line.size).max() else 0)

task keep_bookmark {
  restart on @attempt, @is_solved

  // Only looking at a friend's link mustn't lose the learner's own work.
  is_only_looking = @attempt.choices.is_empty() and dealer.linked_pattern() == @pattern
  if is_only_looking and progress.bookmark?.pattern != @pattern { return }
  progress.set_bookmark(
    if @is_solved { none } else { Bookmark { pattern: @pattern, choices: @attempt.choices } }
  )
}

pub fn choose(gap: Point, choice: Choice?) {
  var next = @attempt
  next.choose(gap, choice)
  step_to(next)
}

// An open gap is crossed first, since most gaps are.
pub fn toggle(gap: Point) {
  choose(gap, if @attempt.choices.get(gap) == :cross { :turn } else { :cross })
}

pub fn cross_the_rest() {
  var next = @attempt
  next.cross_the_rest()
  step_to(next)
}

fn step_to(take next: Attempt) {
  if @stage != :filling or next == @attempt { return }
  @history.record(replace(edit @attempt, next))
  sight.begin_fading()
}

pub fn take_back() {
  if @stage == :filling { @history.undo(edit @attempt) }
}

pub fn look_again() {
  if @stage != :filling or sight.current == :clear { return }
  @is_unaided = false
  sight.restore()
}

// A fade that's under way starts over, so that it's all at one pace.
pub fn set_pace(pace: Pace) {
  if pace != sight.pace and sight.current == :fading { look_again() }
  sight.set_pace(pace)
}

pub fn finish() {
  if @stage != :filling or @gaps_left > 0 { return }
  @stage = :drawing
  if Window.matches_media("(prefers-reduced-motion)") { end_drawing() }
}

task draw_the_line {
  run while @stage == :drawing

  await sleep(@drawing_time)
  end_drawing()
}

pub fn end_drawing() {
  if @stage != :drawing { return }
  @stage = :marked
  if @is_solved { progress.record(@pattern, has_flower: @is_unaided) }
}

// Opens the wrong gaps again, and keeps the right ones.
pub fn mend() {
  for gap in copy @mistakes { @attempt.choose(gap, none) }
  @is_unaided = false
  begin_filling()
}

// Deals a new pattern, after asking if that would sweep away unfinished work.
pub action open_lesson(lesson: Lesson) {
  skip if running

  if not @is_solved and not @attempt.choices.is_empty() {
    is_sure = await dialog.confirm(
      "Sweep this kolam away?",
      detail: "It isn't finished, and the gaps that you've filled will be lost.",
      accept: "Sweep it away",
      decline: "Keep going",
    )
    if not is_sure { return }
  }

  dealer.forget_link()
  @pattern = dealer.another_pattern(lesson, @puzzle)
  @attempt = Attempt(@pattern.puzzle())
  @is_unaided = true
  begin_filling()
  Window.focus("symmetry")
  Window.scroll_to("top")
}

fn begin_filling() {
  @history.clear()
  @stage = :filling
  review.reset()
  sight.restore()
}
