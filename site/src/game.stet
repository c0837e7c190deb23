// The round that's being played.
import router
import extra/undo
import widgets/dialog
import ./attempt { Attempt }
import ./bookmark { Bookmark }
import ./grid { Point }
import ./kolam { Choice }
import ./lessons { Lesson, Pattern }
import ./loops
import ./marking
import ./progress
import ./sight { Pace }
import ./symmetry { Method }

pub type Stage = filling | drawing | marked

var opening = opening_round()
pub var pattern = @opening.pattern
pub var attempt = @opening.attempt()
pub var stage = Stage.filling

// This is true until the learner looks again or mends a mistake. Coming back to a half-filled
// kolam shows its portion again, so that counts too.
pub var is_unaided = @attempt.choices.is_empty()

// The method that's being acted out over the learner's line, for them to compare.
pub var acted_out: Method? = none

var picked_mistake: Point? = none
var history = undo.History<Attempt>.new()

pub live puzzle = @attempt.puzzle
pub live gaps_left = @attempt.open_gaps().size
pub live can_undo = @history.can_undo()

// The learner's own kolam, once they've handed it in.
pub live drawn = if @stage == :filling { none } else { @attempt.finished() }
pub live lines = @drawn.map(kolam => loops.trace(kolam)) else []
pub live mistakes = @drawn.map(kolam => marking.mistakes(@puzzle, kolam)) else []
pub live is_solved = @stage == :marked and @mistakes.is_empty()

// The mistake that's being explained. Until one is picked, a mix-up has the most to teach.
pub live examined = @picked_mistake else first_to_explain()

// The loops are drawn together, so the longest one sets the time.
pub live drawing_time = 1.5s + 25ms * (@lines.map(line => line.size).max() else 0)

// A link comes first, then unfinished work, and then the first lesson that's still to do.
fn opening_round() -> Bookmark {
  if linked_pattern() is some(linked) and linked != progress.bookmark?.pattern {
    return Bookmark { pattern: linked }
  }

  progress.bookmark
    else Bookmark { pattern: any_pattern(progress.doorstep.first_unfinished() else 1) }
}

task keep_bookmark {
  restart on @attempt, @is_solved

  // Only looking at a friend's link mustn't lose the learner's own work.
  is_only_looking = @attempt.choices.is_empty() and linked_pattern() == @pattern
  if is_only_looking and progress.bookmark?.pattern != @pattern { return }
  progress.set_bookmark(
    if @is_solved { none } else { Bookmark { pattern: @pattern, choices: @attempt.choices } }
  )
}

fn linked_pattern() -> Pattern? {
  Pattern.parse(try router.query("lesson"), try router.query("pattern"))
}

fn any_pattern(lesson: Lesson) -> Pattern { Pattern { lesson, seed: Random.below(lessons.seeds) } }

fn first_to_explain() -> Point? {
  kolam = try @drawn
  @mistakes.min_by(gap => marking.fault_at(@puzzle, kolam, gap) == :slip)
}

// A small grid has few good patterns, so a new seed often gives the one that's on the board.
fn another_pattern(lesson: Lesson) -> Pattern {
  loop {
    candidate = any_pattern(lesson)
    if candidate.puzzle() != @puzzle { return candidate }
  }
}

pub fn choose(gap: Point, choice: Choice?) {
  var next = @attempt
  next.choose(gap, choice)
  step_to(next)
}

// An open gap is crossed first, since most gaps are.
pub fn toggle(gap: Point) {
  choose(gap, if @attempt.choices.get(gap) == :cross { :turn } else { :cross })
}

pub fn cross_the_rest() {
  var next = @attempt
  next.cross_the_rest()
  step_to(next)
}

fn step_to(take next: Attempt) {
  if @stage != :filling or next == @attempt { return }
  @history.record(replace(edit @attempt, next))
  sight.begin_fading()
}

pub fn take_back() {
  if @stage == :filling { @history.undo(edit @attempt) }
}

pub fn look_again() {
  if @stage != :filling or sight.current == :clear { return }
  @is_unaided = false
  sight.restore()
}

// A fade that's under way starts over, so that it's all at one pace.
pub fn set_pace(pace: Pace) {
  if pace != sight.pace and sight.current == :fading { look_again() }
  sight.set_pace(pace)
}

pub fn finish() {
  if @stage != :filling or @gaps_left > 0 { return }
  @stage = :drawing
  if Window.matches_media("(prefers-reduced-motion)") { end_drawing() }
}

task draw_the_line {
  run while @stage == :drawing

  await sleep(@drawing_time)
  end_drawing()
}

pub fn end_drawing() {
  if @stage != :drawing { return }
  @stage = :marked
  if @is_solved { progress.record(@pattern, has_flower: @is_unaided) }
}

pub fn examine(gap: Point) {
  @picked_mistake = gap
  @acted_out = none
}

pub fn act_out(method: Method?) { @acted_out = method }

// Opens the wrong gaps again, and keeps the right ones.
pub fn mend() {
  for gap in copy @mistakes { @attempt.choose(gap, none) }
  @is_unaided = false
  begin_filling()
}

// Deals a new pattern, after asking if that would sweep away unfinished work.
pub action open_lesson(lesson: Lesson) {
  skip if running

  if not @is_solved and not @attempt.choices.is_empty() {
    is_sure = await dialog.confirm(
      "Sweep this kolam away?",
      detail: "It isn't finished, and the gaps that you've filled will be lost.",
      accept: "Sweep it away",
      decline: "Keep going",
    )
    if not is_sure { return }
  }

  if linked_pattern() is not none { router.replace("?") }
  @pattern = another_pattern(lesson)
  @attempt = Attempt(@pattern.puzzle())
  @is_unaided = true
  begin_filling()
  Window.focus("symmetry")
  Window.scroll_to("top")
}

fn begin_filling() {
  @history.clear()
  @picked_mistake = none
  @acted_out = none
  @stage = :filling
  sight.restore()
}
