// Decides which pattern goes on the board.
import router
import ./bookmark { Bookmark }
import ./lessons { Lesson, Pattern }
import ./progress
import ./puzzle { Puzzle }

// A link comes first, then unfinished work, and then the first lesson that's still to do.
pub fn opening_round() -> Bookmark {
  if linked_pattern() is some(linked) {
    progress.bookmark_of(linked) else Bookmark { pattern: linked }
  } else {
    progress.bookmarks.last()
      else Bookmark { pattern: any_pattern(progress.doorstep.first_unfinished() else 1) }
  }
}

// The work that a link or another tab has left waiting in a lesson, apart from what's on the board.
pub fn waiting_round(lesson: Lesson, on_board: Bookmark?) -> Bookmark? {
  progress.bookmarks.last_where(saved => {
    saved.pattern.lesson == lesson and saved != on_board and saved.is_begun()
  })
}

// A small grid has few good patterns, so a new seed often gives the one that's on the board.
pub fn another_pattern(lesson: Lesson, on_board: Puzzle) -> Pattern {
  loop {
    candidate = any_pattern(lesson)
    if candidate.puzzle() != on_board { return candidate }
  }
}

pub fn linked_pattern() -> Pattern? {
  Pattern.parse(try router.query("lesson"), try router.query("pattern"))
}

// Takes a link out of the address, so that a reload doesn't go back to its pattern.
pub fn forget_link() {
  if linked_pattern() is not none { router.replace("?") }
}

fn any_pattern(lesson: Lesson) -> Pattern {
  claim progress.has_tried(result) returned false

  loop {
    candidate = Pattern { lesson, seed: Random.below(lessons.seeds) }
    if not progress.has_tried(candidate) and not progress.is_on_doorstep(candidate) {
      return candidate
    }
  }
}
