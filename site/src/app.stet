import icons { Icon }
import widgets/dialog
import widgets/toasts
import ./board { Board }
import ./brief { Brief }
import ./controls { Controls }
import ./gallery { Gallery }
import ./dealer
import ./doorstep { Doorstep }
import ./game
import ./help { Help }
import ./keys
import ./lessons { Pattern }
import ./outcome { Drawing, Outcome }
import ./progress
import ./record { Record }
import ./round { Round }
import ./scorecard { Scorecard }
import ./sweeping

// A new round on the same pattern would hide a second look, so every round comes from the dealer.
claim before Round.new(from, _) {
  dealer.opening_round returned from
    or dealer.waiting_round returned some(from)
    or dealer.another_pattern returned from.pattern
}

// A round can't start with the chance of a flower if its answer is there to be copied.
claim before Round.new(from, is_flower_ruled_out) {
  is_flower_ruled_out
    or from.begun_flag
    or not from.choices.is_empty()
    or progress.is_on_doorstep(from.pattern) returned false
}

// A flower is only given at a pattern's first hand-in, and never for the kolam on its tile.
claim before Doorstep.add(_, lesson, kolam) {
  not kolam.has_flower
    or (progress.has_tried(Pattern { lesson, seed: kolam.seed }) returned false
      and progress.is_on_doorstep(Pattern { lesson, seed: kolam.seed }) returned false)
}

// Nor is a try "right" if it could have been copied from there.
claim before Record.add(_, made) {
  made.grade != :right or progress.is_on_doorstep(made.pattern) returned false
}

// A round only leaves the board if it had no work to lose, or the learner agreed to lose it.
claim before game.start(_) {
  game.is_marked_finished or game.attempt.choices.is_empty() or dialog.confirm returned true
}

// Starting over never deals, and only takes the learner's choices once they've agreed.
claim never uses game.start except [
  sweeping.open_lesson,
  sweeping.new_pattern,
  sweeping.start_practice,
]

claim before Round.start_over(_) { dialog.confirm returned true }

view Page() {
  var is_helping = false

  <div class="page" id="top" on.keydown={keys.press_on_page(event)}>
    <header class="masthead">
      <hgroup>
        <h1>"Finish the Kolam"</h1>
        <p>"See one part of the pattern. Turn or mirror it in your mind, and draw the rest."</p>
      </hgroup>
      <div class="row">
        <button class="ghost" on.click={sweeping.new_pattern()}>
          <Icon name={icons.shuffle}/><span>"New pattern"</span>
        </button>
        <button class="ghost" on.click={@is_helping = true}>
          <Icon name={icons.circle_help}/><span>"How to play"</span>
        </button>
      </div>
    </header>
    <main class="practice">
      <Brief/>
      <Board/>
      <div class="panel">
        match game.stage {
          :filling => <Controls/>
          :drawing => <Drawing/>
          :marked => if game.drawn is some(drawn) { <Outcome drawn={drawn}/> }
        }
      </div>
    </main>
    <Scorecard/>
    <Gallery/>
    if @is_helping { <Help on.close={@is_helping = false}/> }
    <dialog.ConfirmDialog/>
    <toasts.ToastList/>
  </div>
}
