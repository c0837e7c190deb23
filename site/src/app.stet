import icons { Icon }
import widgets/dialog
import ./board { Board }
import ./brief { Brief }
import ./controls { Controls }
import ./gallery { Gallery }
import ./game
import ./outcome { Drawing, Outcome }

view Page() {
  <div class="page" id="top">
    <header class="masthead">
      <hgroup>
        <h1>"Finish the Kolam"</h1>
        <p>"See one part of the pattern. Turn or mirror it in your mind, and draw the rest."</p>
      </hgroup>
      <div class="row">
        <button class="ghost" on.click={game.open_lesson(game.pattern.lesson)}>
          <Icon name={icons.shuffle}/><span>"New pattern"</span>
        </button>
      </div>
    </header>
    <main class="practice">
      <Brief/>
      <Board/>
      <div class="panel">
        match game.stage {
          :filling => <Controls/>
          :drawing => <Drawing/>
          :marked => if game.drawn is some(drawn) { <Outcome drawn={drawn}/> }
        }
      </div>
    </main>
    <Gallery/>
    <dialog.ConfirmDialog/>
  </div>
}
