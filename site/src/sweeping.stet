// The four buttons that sweep the board. Each asks first if it has work to lose, and then takes the
// learner back to the top of the page.
import widgets/dialog
import ./autosave
import ./bookmark { Bookmark }
import ./dealer
import ./game
import ./lessons { Lesson }
import ./practice
import ./progress
import ./symmetry { Symmetry }

// Goes back to the lesson's unfinished kolam if it has one, and otherwise deals a new pattern.
pub action open_lesson(lesson: Lesson) {
  skip if running

  if not await may_sweep() { return }
  waiting = dealer.waiting_round(lesson, autosave.own_version)
  move_on_to(waiting else Bookmark { pattern: dealer.another_pattern(lesson, game.puzzle) })
}

pub action new_pattern() {
  skip if running

  if not await may_sweep() { return }
  move_on_to(Bookmark {
    pattern: dealer.another_pattern(game.pattern.lesson, game.puzzle),
    is_practice: game.is_practice,
  })
}

// This always deals a new pattern, so any work that's waiting in the lesson stays on its tile.
pub action start_practice(except: Symmetry? = none) {
  skip if running

  if not await may_sweep() { return }
  lesson = practice.next_lesson(progress.record, except)
  move_on_to(Bookmark { pattern: dealer.another_pattern(lesson, game.puzzle), is_practice: true })
}

// The round stays on the board, so its link stays too, and it's saved like any other change.
pub action start_over() {
  skip if running

  // It saves nothing itself, so it's no try and leaves the doorstep alone.
  claim never uses Storage

  if not await agrees_to_sweep() { return }
  game.start_over()
  present_round()
}

// A kolam that's still being drawn is marked first, since only a wrong one has anything to lose.
fn may_sweep() -> Bool {
  game.end_drawing()
  if game.is_marked_finished or game.attempt.choices.is_empty() { return true }
  await agrees_to_sweep()
}

fn agrees_to_sweep() -> Bool {
  await dialog.confirm(
    "Sweep this kolam away?",
    detail: "It isn't finished, and the gaps that you've filled will be lost.",
    accept: "Sweep it away",
    decline: "Keep going",
  )
}

fn move_on_to(from: Bookmark) {
  game.start(from)
  autosave.save_arrival(from)
  dealer.forget_link()
  present_round()
}

fn present_round() {
  Window.focus("symmetry")
  Window.scroll_to("top")
}
