// States the lesson's symmetry, in words and with a bird that acts it out.
import ./copies { Copies }
import ./game
import ./guides { Guides }
import ./lessons
import ./symmetry { Portion, Symmetry }
import ./wording

pub view Brief() {
  var replays = 0
  live symmetry = game.puzzle.symmetry

  <section class="brief">
    <button class="example floor plain" aria-label="Replay the example" on.click={@replays += 1}>
      <Example symmetry={@symmetry} key={(game.deal, @replays)}/>
    </button>
    <div>
      <small class="muted">
        if game.is_practice {
          "Practice, from lesson {game.pattern.lesson}"
        } else {
          "Lesson {game.pattern.lesson} of {lessons.count}"
        }
      </small>
      <h2 id="symmetry" tabindex="-1">{wording.title(@symmetry)}</h2>
      <p>{wording.instruction(@symmetry)}</p>
    </div>
  </section>
}

view Example(symmetry: Symmetry) {
  <svg viewBox="-50 -50 100 100" aria-hidden="true">
    <Guides symmetry={symmetry} extent={50}/>
    <g class="copied">
      <Copies moves={symmetry.moves()} method={symmetry.method}>
        <Bird portion={symmetry.portion}/>
      </Copies>
    </g>
    <g class="original"><Bird portion={symmetry.portion}/></g>
  </svg>
}

// A bird has a front and a top, so it's plain whether it has been mirrored or turned.
view Bird(portion: Portion) {
  <g
    class="bird"
    transform={if portion == :half { "translate(-25 -8)" } else { "translate(-24 -23) scale(0.9)" }}
  >
    <path d="M-19 -9Q-8 0 1 -5C1 -17 13 -18 15 -11L20 -9L15 -7C16 4 9 11 0 11C-10 11 -16 2 -19 -9Z"/>
    <path class="legs" d="M-2 11v6h3M5 10v7h3"/>
    <path class="details" d="M10 -10h0M-8 2Q0 9 7 0"/>
  </g>
}
