import widgets/dialog
import widgets/shortcuts
import ./keys

pub view Help(on.close) {
  <dialog.Dialog class="help" aria-label="How to play" on.close={on.close()}>
    <div class="stack">
      <h2 tabindex="-1" autofocus>"How to play"</h2>
      <p>
        "A kolam is a South Indian threshold drawing, often made of rice flour lines that loop round "
        "a grid of dots. These are practice patterns in that spirit, and not traditional designs."
      </p>
      <ol>
        <li>
          <strong>"Look. "</strong>"One part is drawn for you. The bird shows how it repeats."
        </li>
        <li>
          <strong>"Choose. "</strong>
          "In each gap between two dots, the lines either cross or turn back round their own dots. "
          "Press a gap to switch, or right-click it for a turn. It's quickest to mark the turns, "
          "and then cross the rest."
        </li>
        <li>
          <strong>"Draw. "</strong>
          "Your line draws itself. A yellow ring marks a gap that looks mirrored where it should be "
          "turned, or the other way round. A blue square marks any other slip."
        </li>
      </ol>
      <p>
        "“Start over” sweeps your choices away, for a clean go at the same pattern. It isn't a try, "
        "but you'll have seen the pattern twice, so that go can't earn a flower."
      </p>
      <h3>"Your record"</h3>
      <p>
        "The first time that you hand a pattern in is a try, and mending it changes nothing. A try "
        "is “right” if it earned a flower, and “helped” if it was right without one. It's “mixed up” "
        "if you used a mirror in place of a turn, or the other way round, and “slipped” if it was "
        "wrong in any other way. Each symmetry shows its last five tries, oldest first, and is "
        "“Steady” while the last three are right."
      </p>
      <h3>"Practice"</h3>
      <p>
        "Practice deals a new pattern in the symmetry that has the fewest right. It goes up one of "
        "that symmetry's lessons if your last try was right, stays if it was helped, goes down if it "
        "slipped, and starts from the first if it was mixed up. “Keep practicing” then switches you "
        "to another symmetry."
      </p>
      <h3>"Keys"</h3>
      <p>"Tab to the board, and move between its gaps with the arrow keys."</p>
      <div class="sheets">
        <shortcuts.Sheet commands={keys.gap_commands}/>
        <shortcuts.Sheet commands={keys.page_commands}/>
      </div>
      <button class="primary" on.click={on.close()}>"Back to the kolam"</button>
    </div>
  </dialog.Dialog>
}
