// What the learner is told once they've handed their kolam in.
import ./game

pub view Drawing() {
  <section class="stack">
    <p>"Follow the line as it goes round the dots…"</p>
    <button autofocus on.click={game.skip_drawing()}>"Skip to the end"</button>
  </section>
}

pub view Outcome() {
  live wrong = game.mistakes.size

  <section class="stack outcome">
    if @wrong == 0 {
      <h3>"The kolam is complete."</h3>
      <p>{describe_loops(game.lines.size, game.puzzle.target.grid.dots().size)}</p>
    } else {
      <h3>"{@wrong.with_noun("gap", "gaps")} to mend"</h3>
      <button class="primary" autofocus on.click={game.mend()}>"Mend it"</button>
    }
  </section>
}

fn describe_loops(loops: Int, dots: Int) -> Text {
  if loops == 1 {
    "One unbroken line goes round all {dots} dots."
  } else {
    "{loops} closed loops go round its {dots} dots."
  }
}
