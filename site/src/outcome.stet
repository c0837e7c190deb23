// What the learner is told once they've handed their kolam in.
import browser
import ./feedback
import ./gallery { Flower }
import ./game
import ./gaps
import ./kolam { Kolam }
import ./lessons
import ./marking { Fault }
import ./marks { Mark }
import ./progress
import ./review
import ./sharing { Sharing }
import ./sweeping
import ./wording

pub view Drawing() {
  <section class="stack">
    <p>"Follow the line as it goes round the dots…"</p>
    <button on.mount={present_drawing(element)} on.click={game.end_drawing()}>
      "Skip to the end"
    </button>
  </section>
}

// With autofocus, the page would scroll to the button, and there may only be room for the board.
fn present_drawing(skip_button: HTMLElement) {
  skip_button.focus(prevent_scroll: true)
  Window.scroll_into_view("board")
}

// The heading takes the focus, so that it's read out, and a second press of a key does nothing.
pub view Outcome(drawn: Kolam) {
  <section class="stack outcome">
    <h3 tabindex="-1" autofocus>{feedback.headline(game.puzzle, drawn)}</h3>
    if game.is_marked_finished {
      <p>{feedback.loop_count(game.lines.size, drawn.grid.dots().size)}</p>
      if game.can_earn_flower {
        <p class="praise"><Flower/>"Right first time, with no second look. That earns a flower."</p>
      }
      <Compare/>
      if game.is_practice {
        if progress.record.is_all_steady() {
          <p class="success steady">"All four are steady."</p>
        }
        <button class="primary" on.click={sweeping.start_practice(except: game.puzzle.symmetry)}>
          "Keep practicing"
        </button>
      } else {
        <Onward/>
      }
      <Sharing/>
    } else {
      <Parts drawn={drawn}/>
      <Compare/>
      <Explanation drawn={drawn}/>
      <button class="primary" on.click={mend()}>"Mend it"</button>
      <button class="again" on.click={sweeping.start_over()}>"Start over"</button>
    }
  </section>
}

fn mend() {
  game.mend()
  if game.attempt.open_gaps().first() is some(gap) { gaps.focus(gap) }
}

view Onward() {
  live lesson = game.pattern.lesson
  live next = if @lesson < lessons.count {
    @lesson + 1
  } else {
    progress.doorstep.first_unfinished()
  }

  live was_wrong = progress.record.grade_of(game.pattern) is some(:mixed_up | :slipped)

  if @was_wrong {
    <button class="primary" on.click={sweeping.new_pattern()}>"Try another like it"</button>
  }
  if @next is some(next) {
    <button class="onward" class.primary={not @was_wrong} on.click={sweeping.open_lesson(next)}>
      "Go on to lesson {next}"
    </button>
  } else {
    <p>"That's every lesson finished. Press Practice, in your record, for what you most need."</p>
  }
}

view Parts(drawn: Kolam) {
  live symmetry = game.puzzle.symmetry

  <dl class="parts">
    for part in @symmetry.portion.parts() {
      verdict = marking.verdict(game.puzzle, drawn, part)
      <dt>{feedback.part_name(part)}</dt>
      <dd class.success={verdict == :right}>{feedback.on_part(verdict, @symmetry.method)}</dd>
    }
  </dl>
}

view Compare() {
  live stated = game.puzzle.symmetry.method

  <div class="segmented" role="group" aria-label="Compare">
    <button aria-pressed={review.acted_out is none} on.click={review.act_out(none)}>"Yours"</button>
    <button aria-pressed={review.acted_out == @stated} on.click={review.act_out(@stated)}>
      "The answer"
    </button>
    <button
      aria-pressed={review.acted_out == @stated.other()}
      on.click={review.act_out(@stated.other())}
    >
      "If {feedback.participle(@stated.other())}"
    </button>
  </div>
  if review.acted_out is some(method) {
    <p class="muted">{feedback.on_comparison(method, @stated, review.compared_moves)}</p>
  }
}

view Explanation(drawn: Kolam) {
  gap = review.examined else return

  if review.acted_out is not none { return }

  <div class="explanation" aria-live="polite">
    <Sample fault={marking.fault_at(game.puzzle, drawn, gap)}/>
    <div>
      <strong>{wording.gap_name(drawn.grid, gap)}</strong>
      <p>{feedback.on_mistake(game.puzzle, drawn, gap)}</p>
      if game.mistakes.size > 1 {
        <small class="muted">"Press another mark to trace it."</small>
      }
    </div>
  </div>
}

view Sample(fault: Fault) {
  <svg viewBox="-8 -8 16 16" aria-hidden="true"><Mark fault={fault}/></svg>
}
