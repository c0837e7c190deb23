// The learner's doorstep and their unfinished round, which are saved in the browser.
import storage
import ./bookmark { Bookmark }
import ./doorstep { Doorstep, Finished }
import ./lessons { Pattern }

live saved = storage.slot("kolam.doorstep", Doorstep())
pub live doorstep = @saved.value

live saved_bookmark = storage.slot<Bookmark?>("kolam.bookmark", none, shows_notice: false)
pub live bookmark = @saved_bookmark.value

pub fn set_bookmark(bookmark: Bookmark?) { @saved_bookmark.set(bookmark) }

pub fn record(pattern: Pattern, has_flower: Bool) {
  @saved.change(it => it.add(pattern.lesson, Finished { seed: pattern.seed, has_flower }))
}
