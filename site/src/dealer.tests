// Which patterns are never dealt.
import test_tabs { open_blank_tab }
import ./fixtures { saved_record }
import ./learner { open_lesson, path, solve }

// With this, every tab draws the same random numbers.
type Repeating {}

Repeating is Random {
  forward bytes

  fn below(self, n: Int) -> Int { n / 2 }
}

// The seed that lesson 1 is dealt, as the page opens or by a button, in a browser with these tries.
fn dealt_seed(browser: Str, button: Str?, tried: [(Int, Int)]) -> Int {
  tab = open_blank_tab(browser: browser)
  tab.store(:local, "kolam.record", saved_record(tried, "slipped"), is_heard: false)
  tab.visit(if button is none { "/" } else { "/?lesson=1&pattern=1" })
  if button is some(label) { tab.click(label) }
  shelf = tab.stored(:local, "kolam.shelf") else panic("no round was saved")
  rest = shelf.cut_text(`"lesson":1,"seed":`).1 else panic("lesson 1 wasn't dealt")
  rest.cut('}').0.to_int() else panic("it has no seed")
}

test "a new pattern is never one that's been tried, though its number may be in another lesson"
    with Random = Repeating {}, test_tabs {
  button: Str? = each(none, some("New pattern"), some("Lesson 1: Mirror"))
  seed = dealt_seed("first", button, [])
  expect dealt_seed("second", button, [(2, seed)]) == seed
  expect dealt_seed("third", button, [(1, seed)]) != seed
}

test "a new pattern is never the one that was just on the board" with test_tabs {
  tab = open_lesson(1)
  for _ in 0..30 {
    before = path(tab, ".shown")
    tab.click("New pattern")
    expect path(tab, ".shown") != before
  }
}

test "a kolam that can be copied from its tile is never dealt" with test_tabs {
  tab = open_lesson(2)
  on_doorstep = path(tab, ".shown")
  solve(tab)
  for _ in 0..40 {
    tab.click("New pattern")
    expect path(tab, ".shown") != on_doorstep
  }
}
