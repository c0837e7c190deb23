import ./board { Board }
import ./controls { Controls }
import ./game
import ./outcome { Drawing, Outcome }
import ./wording

view Page() {
  <div class="page">
    <header class="masthead">
      <hgroup>
        <h1>"Finish the Kolam"</h1>
        <p>"See one part of the pattern. Turn or mirror it in your mind, and draw the rest."</p>
      </hgroup>
    </header>
    <main class="practice">
      <Board/>
      <div class="stack">
        <h2>{wording.title(game.puzzle.symmetry)}</h2>
        <p>{wording.instruction(game.puzzle.symmetry)}</p>
        match game.stage {
          :filling => <Controls/>
          :drawing => <Drawing/>
          :marked => if game.drawn is some(drawn) { <Outcome drawn={drawn}/> }
        }
      </div>
    </main>
  </div>
}
