// The round that's being played.
import router
import extra/undo
import ./attempt { Attempt }
import ./grid { Point }
import ./kolam { Choice }
import ./lessons { Lesson, Pattern }

pub var pattern = linked_pattern() else any_pattern(1)
pub var attempt = Attempt(@pattern.puzzle())
var history = undo.History<Attempt>.new()

pub live puzzle = @attempt.puzzle
pub live gaps_left = @attempt.open_gaps().size
pub live can_undo = @history.can_undo()

fn linked_pattern() -> Pattern? {
  Pattern.parse(try router.query("lesson"), try router.query("pattern"))
}

fn any_pattern(lesson: Lesson) -> Pattern { Pattern { lesson, seed: Random.below(lessons.seeds) } }

pub fn choose(gap: Point, choice: Choice?) {
  @history.change(edit @attempt, attempt => attempt.choose(gap, choice))
}

// An open gap is crossed first, since most gaps are.
pub fn toggle(gap: Point) {
  choose(gap, if @attempt.choices.get(gap) == :cross { :turn } else { :cross })
}

pub fn cross_the_rest() {
  @history.change(edit @attempt, attempt => attempt.cross_the_rest())
}

pub fn take_back() { @history.undo(edit @attempt) }
