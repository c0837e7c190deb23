import ./board { Board }
import ./generator
import ./symmetry { Symmetry }

const first = generator.generate(:octagon, Symmetry { portion: :half, method: :turning }, 1)

view Page() {
  <div class="page">
    <header class="masthead">
      <hgroup>
        <h1>"Finish the Kolam"</h1>
        <p>"See one part of the pattern. Turn or mirror it in your mind, and draw the rest."</p>
      </hgroup>
    </header>
    <main class="practice"><Board puzzle={first}/></main>
  </div>
}
