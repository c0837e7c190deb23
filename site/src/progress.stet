// The learner's doorstep, their record and their unfinished rounds, which are saved in the browser.
import storage
import ./bookmark { Bookmark }
import ./doorstep { Doorstep }
import ./lessons { Pattern }
import ./record { Record }
import ./round { Round }
import ./shelf { Shelf }

live saved_doorstep = storage.slot("kolam.doorstep", Doorstep())
pub live doorstep = @saved_doorstep.value

// Earlier releases kept no record, but the kolams on their doorsteps have had their first hand-ins.
live first_record =
  Record(earlier: @doorstep.finished.map((lesson, kolam) => Pattern { lesson, seed: kolam.seed }))

live saved_record = storage.slot("kolam.record", @first_record)
pub live record = @saved_record.value

// Earlier releases saved just one round, which is what the shelf starts with.
live lone_bookmark = storage.slot<Bookmark?>("kolam.bookmark", none)
live first_shelf = Shelf(if @lone_bookmark.value is some(bookmark) { [bookmark] } else { [] })

live saved_shelf = storage.slot("kolam.shelf", @first_shelf)
pub live bookmarks = @saved_shelf.value.bookmarks

// autosave.stet says when each of these two is used.
pub fn save_same_version(before: Bookmark?, after: Bookmark) {
  @saved_shelf.change(it => it.replace(before, copy after))
}

// Returns the version that it saved, which is none for a round that's finished.
pub fn save_new_version(before: Bookmark?, changed: Bookmark?) -> Bookmark? {
  @saved_shelf.change(it => {
    after = if changed is some(bookmark) { some(it.new_version(bookmark)) } else { none }
    it.replace(before, after)
    after
  })
}

pub fn bookmark_of(pattern: Pattern) -> Bookmark? {
  @bookmarks.last_where(saved => saved.pattern == pattern)
}

// Whether the pattern's answer is drawn on its lesson's tile. Many seeds can give the same kolam.
pub fn is_on_doorstep(pattern: Pattern) -> Bool {
  kept = @doorstep.finished.get(pattern.lesson) else return false
  Pattern { ..pattern, seed: kept.seed }.puzzle() == pattern.puzzle()
}

pub fn has_tried(pattern: Pattern) -> Bool { @record.has_tried(pattern) }

// This takes the round itself, so that no caller can keep a wrong kolam or award a flower. The
// try goes first, or a first record would take this kolam for an old one.
pub fn save_hand_in(round: Round) {
  made = round.graded() else return
  @saved_record.change(it => it.add(made))
  kolam = round.finished() else return
  @saved_doorstep.change(it => it.add(round.pattern.lesson, kolam))
}
