// The learner's doorstep and their unfinished round, which are saved in the browser.
import storage
import ./bookmark { Bookmark }
import ./doorstep { Doorstep }
import ./round { Round }

live saved = storage.slot("kolam.doorstep", Doorstep())
pub live doorstep = @saved.value

live saved_bookmark = storage.slot<Bookmark?>("kolam.bookmark", none, shows_notice: false)
pub live bookmark = @saved_bookmark.value

pub fn set_bookmark(bookmark: Bookmark?) { @saved_bookmark.set(bookmark) }

// This takes the round itself, so that no caller can keep a wrong kolam or award a flower.
pub fn record(round: Round) {
  kolam = round.finished() else return
  @saved.change(it => it.add(round.pattern.lesson, kolam))
}
