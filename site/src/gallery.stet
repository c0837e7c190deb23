// The lessons, as a row of tiles. Each is bare dots until its kolam has been finished.
import ./autosave
import ./dealer
import ./game
import ./lessons { Lesson, Pattern }
import ./results
import ./strokes
import ./sweeping
import ./wording

pub view Gallery() {
  live finished = results.doorstep.finished

  <nav aria-label="Lessons">
    <header>
      <h2>"Your doorstep"</h2>
      <p class="muted tally">
        "{@finished.size} of {lessons.count} lessons finished. "
        "Get one right first time, with no second look, and it earns a flower."
      </p>
    </header>
    <ul>
      for lesson in 1..=lessons.count { <li><Tile lesson={lesson}/></li> }
    </ul>
  </nav>
}

view Tile(lesson: Lesson) {
  live grid = lessons.grid_of(lesson)
  live title = wording.title(lessons.symmetry_of(lesson))
  live seed = results.doorstep.finished.get(lesson)?.seed
  live has_flower = results.doorstep.has_flower(lesson)
  live has_work = dealer.waiting_round(lesson, autosave.own_version) is not none
  live state = if @has_flower {
    ", finished with a flower"
  } else if @seed is none {
    ""
  } else {
    ", finished"
  }

  <button
    class="tile plain"
    aria-label="Lesson {lesson}: {@title}{@state}{if @has_work { ", one in progress" } else { "" }}"
    aria-current={if lesson == game.pattern.lesson { "step" }}
    on.click={sweeping.open_lesson(lesson)}
  >
    <svg viewBox={strokes.view_box(@grid)} aria-hidden="true">
      if @seed is some(seed) {
        <path class="flour" d={strokes.whole_kolam(Pattern { lesson, seed }.puzzle().target)}/>
      }
      <path class="dots" class.bare={@seed is none} d={strokes.dots(@grid)}/>
    </svg>
    if @has_flower { <span class="award"><Flower/></span> }
    <small>"{lesson}. {@title}"</small>
    if @has_work { <small class="muted">"One in progress"</small> }
  </button>
}

pub view Flower() {
  <svg class="flower" viewBox="-12 -12 24 24" aria-hidden="true">
    for degrees in 0..360 by 45 {
      <ellipse class="petal" cy="-6.5" rx="3.3" ry="4.8" transform="rotate({degrees})"/>
    }
    <circle r="3.6" fill="#d9480f"/>
  </svg>
}
