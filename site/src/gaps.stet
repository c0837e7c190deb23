// The buttons that lie over the board's gaps.
import ./game
import ./grid { Grid, Point }
import ./keys
import ./review
import ./sight
import ./strokes
import ./wording

// The board is a single stop for the Tab key, at the gap that last had the focus.
pub view GapButtons() {
  var visited: Point? = none
  live grid = game.puzzle.target.grid
  live tab_stop = @visited else game.puzzle.hidden_gaps()[0]

  <div role="group" aria-label="Gaps to fill">
    for gap in game.puzzle.hidden_gaps() key gap {
      choice = game.attempt.choices.get(gap)
      <GapButton
        grid={@grid}
        gap={gap}
        aria-label="{wording.gap_name(@grid, gap)}: {choice?.name else "open"}"
        data-state={choice?.name else "open"}
        tabindex={if gap == @tab_stop { 0 } else { -1 }}
        on.focus={@visited = gap}
        on.keydown={if keys.press_on_gap(event, gap) is some(next) { focus(next) }}
        on.click={game.toggle(gap)}
        on.contextmenu.prevent={game.choose(gap, :turn)}
      />
    }
  </div>
}

// The shown portion in words, for a screen reader. It goes when the drawing does.
pub view ShownGaps() {
  live target = game.puzzle.target

  if sight.current == :gone { return }
  <ul class="sr-only" aria-label="Shown gaps">
    for gap in @target.grid.gaps() if not game.puzzle.hides(gap) key gap {
      <li>"{wording.gap_name(@target.grid, gap)}: {@target.at(gap).name}"</li>
    }
  </ul>
}

pub view MistakeButtons() {
  live grid = game.puzzle.target.grid

  for gap in game.mistakes key gap {
    <GapButton
      grid={@grid}
      gap={gap}
      aria-label="Mistake: {wording.gap_name(@grid, gap)}"
      aria-pressed={gap == review.examined}
      on.click={review.examine(gap)}
    />
  }
}

// Each button is a diamond that reaches from one dot to the next, so together they tile the board.
view GapButton(grid: Grid, gap: Point, ...button) {
  live step = 50.0 * F64(strokes.unit) / F64(strokes.extent(grid))

  <button
    id={id_of(gap)}
    class="gap plain"
    style.left="{50.0 + F64(gap.x) * @step}%"
    style.top="{50.0 + F64(gap.y) * @step}%"
    style.width="{@step * 1.414}%"
    ...
  ></button>
}

pub fn focus(gap: Point) { Window.focus(id_of(gap)) }

fn id_of(gap: Point) -> HtmlName { "gap_{gap.x}_{gap.y}" }
