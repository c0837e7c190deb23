// The learner's record, with a row of tries for each symmetry.
import icons { Icon }
import ./record { Grade }
import ./results
import ./sweeping
import ./symmetry { Symmetry }
import ./wording

pub view Scorecard() {
  <section class="record" aria-labelledby="record">
    <header>
      <h2 id="record">"Your record"</h2>
      <button on.click={sweeping.start_practice()}><Icon name={icons.target}/>"Practice"</button>
    </header>
    if results.record.is_all_steady() {
      <p class="success">"All four are steady."</p>
    }
    <dl>
      for symmetry in record.symmetries key symmetry { <Row symmetry={symmetry}/> }
    </dl>
    <ul class="key muted" aria-label="Key">
      for grade in Grade.all {
        <li><Shape grade={grade} aria-hidden="true"/>{wording.grade_name(grade)}</li>
      }
    </ul>
  </section>
}

view Row(symmetry: Symmetry) {
  live tries = results.record.row(symmetry)

  <div>
    <dt>{wording.title(symmetry)}</dt>
    <dd>
      if @tries.is_empty() {
        <span class="muted">"Not tried yet"</span>
      } else {
        <ol>
          for made in @tries key made.pattern {
            <li>
              <Shape grade={made.grade} role="img" aria-label={wording.grade_name(made.grade)}/>
            </li>
          }
        </ol>
      }
      if results.record.is_steady(symmetry) { <span class="badge success">"Steady"</span> }
    </dd>
  </div>
}

// The ring and the square are those that mark the board.
view Shape(grade: Grade, ...span) {
  <span class="shape" data-grade={grade.name} ...>
    match grade {
      :right => <Icon name={icons.check}/>
      :helped => <Icon name={icons.eye}/>
      :mixed_up => <Icon name={icons.circle}/>
      :slipped => <Icon name={icons.square}/>
    }
  </span>
}
