// Saves for a test to put in the browser. They're written by hand, and not by the page's own code.
import test_tabs { BrowserTab, open_blank_tab }

// Opens the page in a browser that has this save.
pub fn visit_with(key: Str, saved: Str) -> BrowserTab {
  tab = open_blank_tab()
  tab.store(:local, key, saved, is_heard: false)
  tab.visit("/")
  tab
}

// What "kolam.record" holds after these tries. Each is a lesson and a seed, and all have one grade.
pub fn saved_record(patterns: [(Int, Int)], grade: Str) -> Text {
  tries = patterns.map(((lesson, seed)) => {
    "\{\"pattern\":\{\"lesson\":{lesson},\"seed\":{seed}},\"grade\":\"{grade}\"}"
  })

  "\{\"tries\":[{tries.join(",")}],\"earlier\":[]}"
}
