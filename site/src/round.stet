// One go at one pattern, from the first look to the marking.
import extra/undo
import ./attempt { Attempt }
import ./bookmark { Bookmark }
import ./doorstep { Finished }
import ./grid { Point }
import ./kolam { Choice, Kolam }
import ./lessons { Pattern }
import ./marking
import ./record { Try }

pub type Stage = filling | drawing | marked

// How well the shown portion can still be seen.
pub type Sight = clear | fading | gone

// Only this file can change a Round, so no handler can break these, even one that's added later. A
// handler could still put an old copy back, which the claims on methods wouldn't see.
pub type Round {
  pub readonly pattern: Pattern,
  pub readonly is_practice: Bool,
  pub readonly attempt: Attempt,
  pub readonly stage: Stage = :filling,
  pub readonly sight: Sight = :clear,

  // These are the two halves of the rule for a flower, which flower.stet gives in full. A round is
  // unaided until a second look or a second try. It's told if what's saved rules a flower out.
  is_unaided: Bool,
  is_flower_ruled_out: Bool,
  history: undo.History<Map<Point, Choice>> = undo.History.new(),
}
  // The puzzle is the one that the pattern names, and it's only handed in when it's full.
  claim @attempt.puzzle == @pattern.puzzle()
  claim every method {
    @pattern == old @pattern and @is_practice == old @is_practice
  }
  claim @stage == :filling or is_full(@attempt)

  // Nobody earns a flower by choosing while the portion stays in full view.
  claim if @is_unaided and @sight == :clear {
    @attempt.choices.is_empty() and not @history.can_undo()
  }

  // The flower is lost for good by a second look or a second try. Otherwise it can only be lost at
  // the hand-in, which says when.
  claim every method {
    @is_unaided
      == (old @is_unaided
        and not looks_again(old @sight, @sight)
        and not tries_again(old @stage, @stage))
  }
  claim every method {
    @is_flower_ruled_out == old @is_flower_ruled_out
      or (hands_in(old @stage, @stage) and @is_flower_ruled_out)
  }

  // The portion only starts to fade at a choice, and never goes without fading first.
  claim every method {
    if old @sight == :clear and @sight != :clear {
      @sight == :fading and @attempt.choices != old @attempt.choices
    }
  }

  // Once a gap has been chosen, the round is begun for good, however its board is emptied.
  claim @is_begun() or @attempt.choices.is_empty()
  claim every method { @is_begun() or not old @is_begun() }

  // What has been handed in can't be changed without a second try.
  claim every method {
    if old @stage != :filling and @stage != :filling { identical(@attempt, old @attempt) }
  }

spec fn looks_again(before: Sight, after: Sight) -> Bool {
  (before != :clear and after == :clear) or (before == :gone and after != :gone)
}

spec fn tries_again(before: Stage, after: Stage) -> Bool {
  before != :filling and after == :filling
}

spec fn hands_in(before: Stage, after: Stage) -> Bool { before == :filling and after != :filling }

spec fn is_full(attempt: Attempt) -> Bool {
  every gap: Point {
    if attempt.puzzle.hides(gap) { attempt.choices.has(gap) }
  }
}

spec fn is_right_at(attempt: Attempt, gap: Point) -> Bool {
  attempt.choices.get(gap) == attempt.puzzle.target.at(gap)
}

// Coming back to a kolam that was begun shows its portion again, so that counts as a second look.
pub fn Round.new(from: Bookmark, is_flower_ruled_out: Bool = false) -> Round {
  claim result.pattern == from.pattern and result.stage == :filling and result.sight == :clear
  claim result.is_practice == from.is_practice and result.is_flower_ruled_out == is_flower_ruled_out
  claim result.is_unaided == (from.choices.is_empty() and not from.begun_flag)

  Round {
    pattern: from.pattern,
    is_practice: from.is_practice,
    attempt: Attempt(from.pattern.puzzle(), choices: from.choices),
    is_unaided: not from.is_begun(),
    is_flower_ruled_out,
  }
}

// Whether a gap has ever been chosen. The choices can't tell, since they may all have been taken
// back. But the first one starts the fade, and only a second look or try brings the portion back.
fn Round.is_begun(self) -> Bool { @sight != :clear or not @is_unaided }

pub fn Round.can_earn_flower(self) -> Bool { @is_unaided and not @is_flower_ruled_out }

// What's saved for the next visit, until the kolam is finished.
pub fn Round.bookmark(self) -> Bookmark? {
  claim (result is none) == (@finished() is not none)
  claim if result is some(saved) { saved.is_begun() == @is_begun() }

  if @finished() is not none { return none }
  Bookmark {
    pattern: @pattern,
    choices: @attempt.choices,
    begun_flag: @is_begun(),
    is_practice: @is_practice,
  }
}

// Leaving and coming back loses no work, and is never a way to look again for free.
pub proof fn coming_back_is_fair(round: Round, saved: Bookmark, is_flower_ruled_out: Bool) {
  require round.bookmark() == saved

  spec resumed = Round(saved, is_flower_ruled_out: is_flower_ruled_out)
  claim resumed.pattern == round.pattern and resumed.is_practice == round.is_practice
  claim every gap: Point {
    resumed.attempt.choices.get(gap) == round.attempt.choices.get(gap)
  }

  claim resumed.is_unaided == (round.is_unaided and not looks_again(round.sight, resumed.sight))
  claim if round.stage != :filling { not resumed.can_earn_flower() }
}

pub fn Round.can_undo(self) -> Bool { @history.can_undo() }

pub fn Round.choose(edit self, gap: Point, choice: Choice?) {
  claim if @stage == :filling and @attempt.puzzle.hides(gap) { @attempt.choices.get(gap) == choice }
  claim every other: Point {
    other == gap or @attempt.choices.get(other) == (old @attempt.choices).get(other)
  }

  var next = @attempt
  next.choose(gap, choice)
  @step_to(next)
}

pub fn Round.cross_the_rest(edit self) {
  var next = @attempt
  next.cross_the_rest()
  @step_to(next)
}

fn Round.step_to(edit self, take next: Attempt) {
  proved require identical(next.puzzle, @attempt.puzzle)

  if @stage != :filling or next.choices == @attempt.choices { return }
  @history.record(replace(edit @attempt, next).choices)
  if @sight == :clear { @sight = :fading }
}

pub fn Round.take_back(edit self) {
  if @stage != :filling or not @history.can_undo() { return }
  var choices = copy @attempt.choices
  @history.undo(edit choices)
  @attempt = Attempt(@attempt.puzzle, choices: choices)
}

pub fn Round.end_fade(edit self) {
  if @sight == :fading { @sight = :gone }
}

pub fn Round.look_again(edit self) {
  claim if @stage == :filling { @sight == :clear }
  claim identical(@attempt, old @attempt)

  if @stage != :filling or @sight == :clear { return }
  @sight = :clear
  @is_unaided = false
}

pub fn Round.hand_in(edit self, is_flower_ruled_out: Bool) {
  claim if is_full(@attempt) { @stage != :filling }
  claim identical(@attempt, old @attempt)
  claim @is_unaided == old @is_unaided
  claim @is_flower_ruled_out
    == (old @is_flower_ruled_out or (is_flower_ruled_out and hands_in(old @stage, @stage)))

  if @stage != :filling or not @attempt.open_gaps().is_empty() { return }
  @stage = :drawing
  if is_flower_ruled_out { @is_flower_ruled_out = true }
}

pub fn Round.end_drawing(edit self) {
  if @stage == :drawing { @stage = :marked }
}

// The learner's own kolam, once they've handed it in.
pub fn Round.drawn(self) -> Kolam? {
  claim (result is none) == (@stage == :filling)
  claim if result is some(kolam) { kolam == @attempt.full_kolam() }

  if @stage == :filling { none } else { @attempt.full_kolam() }
}

pub fn Round.mistakes(self) -> List<Point> {
  claim every gap: Point {
    result.has(gap)
      == (@stage != :filling and @attempt.puzzle.hides(gap) and not is_right_at(@attempt, gap))
  }

  marking.mistakes(@attempt.puzzle, @drawn() else return [])
}

// Opens the wrong gaps again, and keeps the right ones.
pub fn Round.mend(edit self) {
  claim if old @stage == :marked {
    @stage == :filling and every gap: Point {
      @attempt.choices.get(gap)
        == if is_right_at(old @attempt, gap) { (old @attempt.choices).get(gap) } else { none }
    }
  }

  if @stage != :marked { return }
  target = @attempt.puzzle.target
  var kept = copy @attempt.choices
  kept.retain((gap, choice) => choice == target.at(gap))
  @go_again(kept)
}

// There has to be a choice to sweep away, and a line that's being drawn is seen to its end.
pub fn Round.can_start_over(self) -> Bool {
  claim if @stage == :filling {
    result == any gap: Point { @attempt.choices.has(gap) }
  }

  claim if @stage == :drawing { not result }
  claim if @stage == :marked {
    result == any gap: Point {
      @attempt.puzzle.hides(gap) and not is_right_at(@attempt, gap)
    }
  }

  match @stage {
    :filling => not @attempt.choices.is_empty()
    :drawing => false
    :marked => @finished() is none
  }
}

// Opens every gap again. Unlike a new round, this remembers that the pattern has been seen.
pub fn Round.start_over(edit self) {
  claim if old @can_start_over() {
    @attempt.choices.is_empty() and not @can_undo() and @stage == :filling and @sight == :clear
  } else {
    identical(self, old self)
  }

  // It never takes a finished kolam back, and is never a way to look again for free.
  claim @finished() == old @finished()
  claim if @is_unaided { identical(self, old self) }

  if @can_start_over() { @go_again(Map()) }
}

fn Round.go_again(edit self, take kept: Map<Point, Choice>) {
  proved require @stage == :marked or not @attempt.choices.is_empty()

  @attempt = Attempt(@attempt.puzzle, choices: kept)
  @history.clear()
  @stage = :filling
  @sight = :clear
  @is_unaided = false
}

// A kolam is finished from the moment that it's handed in right. This is what goes on the doorstep.
pub fn Round.finished(self) -> Finished? {
  claim (result is not none)
    == (@stage != :filling and every gap: Point {
      if @attempt.puzzle.hides(gap) { is_right_at(@attempt, gap) }
    })

  claim if result is some(kolam) {
    kolam.seed == @pattern.seed and kolam.has_flower == (@is_unaided and not @is_flower_ruled_out)
  }

  if @stage == :filling or not @mistakes().is_empty() { return none }
  Finished { seed: @pattern.seed, has_flower: @can_earn_flower() }
}

// What goes in the record, from the moment that a kolam is handed in, if it's the pattern's first.
pub fn Round.graded(self) -> Try? {
  claim (result is none) == (@stage == :filling)
  claim if result is some(made) and @drawn() is some(kolam) {
    made.pattern == @pattern
      and (made.grade == :right) == (@finished()?.has_flower == true)
      and (made.grade == :helped) == (@finished()?.has_flower == false)
      and (made.grade == :mixed_up) == any part in @attempt.puzzle.symmetry.portion.parts() {
        marking.verdict(@attempt.puzzle, kolam, part) == :swapped
      }
  }

  drawn = try @drawn()
  Try {
    pattern: @pattern,
    grade: if @finished() is some(kolam) {
      if kolam.has_flower { :right } else { :helped }
    } else if marking.has_swapped_part(@attempt.puzzle, drawn) {
      :mixed_up
    } else {
      :slipped
    },
  }
}
