// The rounds that are unfinished. Every tab saves to the same shelf, and none may save over
// another's work.
import json { Json }
import ./bookmark { Bookmark }

// The round that was played last is at the end.
pub type Shelf { pub readonly bookmarks: List<Bookmark>, versions_made: Int = 0 }
  claim every method { @versions_made >= old @versions_made }

pub Shelf is Json

pub fn Shelf.new(bookmarks: [Bookmark] = []) -> Shelf { Shelf { bookmarks } }

// No number is given twice, so a tab that names its own version never names one that's only alike.
pub fn Shelf.new_version(edit self, bookmark: Bookmark) -> Bookmark {
  claim result == Bookmark { ..bookmark, version: @versions_made }
  claim @versions_made > old @versions_made and identical(@bookmarks, old @bookmarks)

  @versions_made += 1
  Bookmark { ..bookmark, version: @versions_made }
}

// Takes down the bookmark that a tab last saved, and puts up its new one. If two tabs have gone on
// from the same bookmark, the second finds it gone, and both of their versions are kept.
pub fn Shelf.replace(edit self, before: Bookmark?, after: Bookmark?) {
  claim if after is not none { @bookmarks.last() == after }

  // No other work is lost, and nothing piles up that's out of date or has no work in it.
  claim every saved in old @bookmarks {
    if saved != before and was_chosen_in(saved) { @bookmarks.has(saved) }
  }

  claim every saved in @bookmarks {
    saved == after or (old @bookmarks.has(saved) and saved != before and was_chosen_in(saved))
  }

  @bookmarks.retain(saved => saved != before and saved != after and saved.is_begun())
  if after is some(newest) { @bookmarks.push(newest) }
}

// The first release didn't save the flag.
spec fn was_chosen_in(saved: Bookmark) -> Bool { saved.begun_flag or saved.choices.size > 0 }
