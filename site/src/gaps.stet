// The buttons that lie over the board's gaps.
import ./game
import ./grid { Grid, Point }
import ./strokes
import ./wording

pub view GapButtons() {
  live grid = game.puzzle.target.grid

  <div role="group" aria-label="Gaps to fill">
    for gap in game.puzzle.hidden_gaps() key gap {
      choice = game.attempt.choices.get(gap)
      <GapButton
        grid={@grid}
        gap={gap}
        aria-label="{wording.gap_name(@grid, gap)}: {choice?.name else "open"}"
        data-state={choice?.name else "open"}
        on.click={game.toggle(gap)}
        on.contextmenu.prevent={game.choose(gap, :turn)}
      />
    }
  </div>
}

pub view MistakeButtons() {
  live grid = game.puzzle.target.grid

  for gap in game.mistakes key gap {
    <GapButton
      grid={@grid}
      gap={gap}
      aria-label="Mistake: {wording.gap_name(@grid, gap)}"
      aria-pressed={gap == game.examined}
      on.click={game.examine(gap)}
    />
  }
}

// Each button is a diamond that reaches from one dot to the next, so together they tile the board.
view GapButton(grid: Grid, gap: Point, ...button) {
  live step = 50.0 * F64(strokes.unit) / F64(strokes.extent(grid))

  <button
    id={id_of(gap)}
    class="gap plain"
    style.left="{50.0 + F64(gap.x) * @step}%"
    style.top="{50.0 + F64(gap.y) * @step}%"
    style.width="{@step * 1.414}%"
    ...
  ></button>
}

fn id_of(gap: Point) -> HtmlName { "gap_{gap.x}_{gap.y}" }
