import ./board { Board }
import ./brief { Brief }
import ./controls { Controls }
import ./game
import ./outcome { Drawing, Outcome }

view Page() {
  <div class="page">
    <header class="masthead">
      <hgroup>
        <h1>"Finish the Kolam"</h1>
        <p>"See one part of the pattern. Turn or mirror it in your mind, and draw the rest."</p>
      </hgroup>
    </header>
    <main class="practice">
      <Brief/>
      <Board/>
      <div class="panel">
        match game.stage {
          :filling => <Controls/>
          :drawing => <Drawing/>
          :marked => if game.drawn is some(drawn) { <Outcome drawn={drawn}/> }
        }
      </div>
    </main>
  </div>
}
