// The round that's on the board, and what the learner can do to it.
import ./bookmark { Bookmark }
import ./dealer
import ./flower
import ./grid { Point }
import ./kolam { Choice }
import ./loops
import ./progress
import ./results
import ./review
import ./round { Round }

pub var round = first_round()

fn first_round() -> Round {
  from = dealer.opening_round()
  Round(from, is_flower_ruled_out: flower.is_ruled_out_at_opening(from))
}

pub live pattern = @round.pattern
pub live is_practice = @round.is_practice
pub live attempt = @round.attempt
pub live stage = @round.stage
pub live can_earn_flower = @round.can_earn_flower()
pub live can_undo = @round.can_undo()
pub live can_start_over = @round.can_start_over()
pub live bookmark = @round.bookmark()
pub live puzzle = @attempt.puzzle
pub live gaps_left = @attempt.open_gaps().size

pub live drawn = @round.drawn()
pub live lines = @drawn.map(kolam => loops.trace(kolam)) else []
pub live mistakes = @round.mistakes()

// A right kolam is finished at its hand-in, but the page only says so once its line is drawn.
pub live is_marked_finished = @stage == :marked and @round.finished() is not none

// A view with this key starts afresh for a new pattern, and for one that's started over.
var times_started_over = 0
pub live deal = (@pattern, @times_started_over)

// The loops are drawn together, so the longest one sets the time.
pub live drawing_time = 1.5s + 25ms * (@lines.map(line => line.size).max() else 0)

pub fn choose(gap: Point, choice: Choice?) { @round.choose(gap, choice) }

// An open gap is crossed first, since most gaps are.
pub fn toggle(gap: Point) {
  choose(gap, if @attempt.choices.get(gap) == :cross { :turn } else { :cross })
}

pub fn cross_the_rest() { @round.cross_the_rest() }
pub fn take_back() { @round.take_back() }
pub fn look_again() { @round.look_again() }
pub fn end_fade() { @round.end_fade() }

pub fn hand_in() {
  if @stage != :filling { return }
  results.hold_for_drawing()
  @round.hand_in(flower.is_ruled_out_at_hand_in(@round.pattern))
  progress.save_hand_in(@round)
  if Window.matches_media("(prefers-reduced-motion)") { end_drawing() }
}

task draw_the_line {
  run while @stage == :drawing

  await sleep(@drawing_time)
  end_drawing()
}

pub fn end_drawing() { @round.end_drawing() }

pub fn mend() {
  @round.mend()
  review.reset()
}

// sweeping.stet asks the learner before it calls either of these, and app.stet claims that it does.
pub fn start(from: Bookmark) {
  @round = Round(from)
  review.reset()
}

pub fn start_over() {
  @round.start_over()
  @times_started_over += 1
  review.reset()
}
