// What the learner has at hand while they fill in the gaps.
import icons { Icon }
import ./game

pub view Controls() {
  live total = game.puzzle.hidden_gaps().size

  <section class="stack" aria-label="Your part">
    <p class="gaps-left">
      if game.gaps_left == 0 {
        "Every gap is filled."
      } else {
        "{game.gaps_left} of {@total} gaps left"
      }
    </p>
    <div class="row">
      <button disabled={not game.can_undo} on.click={game.take_back()}>
        <Icon name={icons.undo_2}/>"Undo"
      </button>
      <button disabled={game.gaps_left == 0} on.click={game.cross_the_rest()}>
        <Icon name={icons.x}/>"Cross the rest"
      </button>
    </div>
    <button class="primary" disabled={game.gaps_left > 0} on.click={game.finish()}>
      "Draw the line"
    </button>
  </section>
}
