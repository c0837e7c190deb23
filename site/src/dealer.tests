import test_tabs { open_blank_tab }
import ./fixtures { saved_record }

// With this, every tab draws the same random numbers.
type Repeating {}

Repeating is Random {
  forward bytes

  fn below(self, n: Int) -> Int { n / 2 }
}

with Random = Repeating {}, test_tabs

// The seed that lesson 1 is dealt, as the page opens or by a button, in a browser with these tries.
fn dealt_seed(browser: Str, button: Str?, tried: [(Int, Int)]) -> Int {
  tab = open_blank_tab(browser: browser)
  tab.store(:local, "kolam.record", saved_record(tried, "slipped"), is_heard: false)
  tab.visit(if button is none { "/" } else { "/?lesson=1&pattern=1" })
  if button is some(label) { tab.click(label) }
  shelf = tab.stored(:local, "kolam.shelf") else panic("no round was saved")
  rest = shelf.cut_text(`"lesson":1,"seed":`).1 else panic("lesson 1 wasn't dealt")
  rest.cut('}').0.to_int() else panic("it has no seed")
}

test "a new pattern is never one that's been tried, though its number may be in another lesson" {
  button: Str? = each(none, some("New pattern"), some("Lesson 1: Mirror"))
  seed = dealt_seed("first", button, [])
  expect dealt_seed("second", button, [(2, seed)]) == seed
  expect dealt_seed("third", button, [(1, seed)]) != seed
}
