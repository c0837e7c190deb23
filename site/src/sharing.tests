import test_tabs { BrowserTab }
import ./learner { fill, hand_in, open_lesson, path }

with test_tabs

fn solved_tab() -> BrowserTab {
  tab = open_lesson(6, pattern: 31)
  _ = fill(tab, :quarter_turn)
  hand_in(tab)
  tab
}

test "the link that's copied is a whole address, which names the pattern" {
  tab = solved_tab()
  tab.click("Copy a link to it")
  link = tab.copied() else panic("nothing was copied")
  expect link.starts_with("http") and link.ends_with("/?lesson=6&pattern=31")
}

test "the picture that's saved is the kolam on the board" {
  tab = solved_tab()
  tab.click("Save the picture")
  file = tab.downloads()[0]
  expect file.name == "kolam-6-31.svg"
  expect file.text().contains("d=\"{path(tab, ".color")}\"")
  expect file.text().contains("d=\"{path(tab, ".dots")}\"")
}
