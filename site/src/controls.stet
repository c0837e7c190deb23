// What the learner has at hand while they fill in the gaps.
import icons { Icon }
import ./game
import ./kolam { Choice }
import ./sight { Pace }
import ./sweeping

pub view Controls() {
  <section class="stack" aria-label="Your part">
    <p class="wide-only">"Each yellow diamond is a gap for you to fill."</p>
    <ul class="choices">
      <li>
        <Sample choice={:cross}/><div>"Press a gap once "<small>"and the lines cross."</small></div>
      </li>
      <li><Sample choice={:turn}/><div>"Press it again "<small>"and they turn."</small></div></li>
    </ul>
    <div class="tools">
      <button disabled={sight.current == :clear} on.click={game.look_again()}>
        <Icon name={icons.eye}/>"Look again"
      </button>
      <button disabled={not game.can_undo} on.click={game.take_back()}>
        <Icon name={icons.undo_2}/>"Undo"
      </button>
      <button disabled={game.gaps_left == 0} on.click={game.cross_the_rest()}>
        <Icon name={icons.x}/>"Cross the rest"
      </button>
      <button disabled={not game.can_start_over} on.click={sweeping.start_over()}>
        <Icon name={icons.rotate_ccw}/>"Start over"
      </button>
    </div>
    <Progress/>
    <button class="primary" disabled={game.gaps_left > 0} on.click={game.hand_in()}>
      "Draw the line"
    </button>
    <Fading/>
  </section>
}

view Sample(choice: Choice) {
  <svg viewBox="-15 -10 30 20" aria-hidden="true">
    <path class="dots" d="M-10 0h0M10 0h0"/>
    <path
      class="flour"
      d={
        if choice == :cross {
          "M-6 -6L6 6M6 -6L-6 6"
        } else {
          "M-6 -6A7.07 7.07 0 0 1 -6 6M6 -6A7.07 7.07 0 0 0 6 6"
        }
      }
    />
  </svg>
}

view Progress() {
  live total = game.puzzle.hidden_gaps().size

  <label class="gaps-left">
    <span>
      if game.gaps_left == 0 {
        "Every gap is filled."
      } else {
        "{game.gaps_left} of {@total} gaps left"
      }
    </span>
    <progress max={@total} value={@total - game.gaps_left}></progress>
  </label>
}

view Fading() {
  live portion = game.puzzle.symmetry.portion.name

  <div class="fading">
    <p class="muted" role="status">
      match sight.current {
        :clear => "Take your time. The shown {@portion} starts to fade when you choose a gap."
        :fading => "The shown {@portion} is fading. You can look again whenever you like."
        :gone => "The shown {@portion} has faded. Go on from memory, or look again."
      }
    </p>
    <div class="row">
      "It fades"
      <div class="segmented" role="group" aria-label="It fades">
        for pace in Pace.all {
          <button aria-pressed={pace == sight.pace} on.click={sight.set_pace(pace)}>
            {pace.label}
          </button>
        }
      </div>
    </div>
    <div class="muted next-pace" aria-live="polite">
      if sight.has_pace_waiting { "The new pace starts with the next fade." }
    </div>
  </div>
}
