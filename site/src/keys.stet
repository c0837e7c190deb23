// Playing by the keyboard.
import widgets/list_keys
import widgets/shortcuts { Command }
import ./game
import ./grid { Point }

pub type GapAction = cross | turn | clear
pub type PageAction = look_again | undo | cross_the_rest | hand_in

// These act on the gap that has the focus.
pub const gap_commands: List<Command<GapAction>> = [
  Command { id: :cross, label: "Cross, and go to the next gap", keys: "x" },
  Command { id: :turn, label: "Turn, and go to the next gap", keys: "t" },
  Command { id: :clear, label: "Clear the gap", keys: "backspace" },
]

pub const page_commands: List<Command<PageAction>> = [
  Command { id: :look_again, label: "Look again", keys: "l" },
  Command { id: :undo, label: "Undo", keys: "mod+z" },
  Command { id: :cross_the_rest, label: "Cross the rest", keys: "r" },
  Command { id: :hand_in, label: "Draw the line", keys: "d" },
]

var gap_listener = shortcuts.Listener()
var page_listener = shortcuts.Listener()

pub fn press_on_page(key: KeyEvent) {
  match @page_listener.press(key, page_commands) else return {
    :look_again => game.look_again()
    :undo => game.take_back()
    :cross_the_rest => game.cross_the_rest()
    :hand_in => game.hand_in()
  }
}

// Returns the gap that the focus should move to, if any.
pub fn press_on_gap(key: KeyEvent, gap: Point) -> Point? {
  by_rows = game.puzzle.hidden_gaps()
  if @gap_listener.press(key, gap_commands) is some(action) {
    match action {
      :cross => game.choose(gap, :cross)
      :turn => game.choose(gap, :turn)
      :clear => game.choose(gap, none)
    }

    return if action == :clear { none } else { step(by_rows, gap, :next) }
  }

  // Rows of gaps are staggered, so going down a column is what keeps Down going straight.
  (move, order) = if list_keys.move_for(key.key, :row) is some(along) {
    (along, by_rows)
  } else {
    (try list_keys.move_for(key.key, :column), by_rows.sorted_by(other => other.x))
  }

  if key.alt or key.ctrl or key.meta { return none }
  key.prevent_default()
  step(order, gap, move)
}

fn step(order: [Point], gap: Point, move: list_keys.Move) -> Point? {
  order.get(try list_keys.item_after(move, try order.find(gap), order.size, :stop, _ => true))
}
