// The whole rule for a flower. A right kolam earns one, unless:
//
// 1. The learner had a second look, by "Look again", by "Start over", or by coming back to a kolam
//    that was begun.
// 2. It's their second try, after "Mend it" or "Start over".
// 3. Its answer was on its tile, either when it was opened or when it was handed in.
// 4. Its pattern had been handed in before.
//
// A round sees the first two for itself, and keeps them in `Round.is_unaided`. The other two depend
// on what's saved, so they're looked up here, and kept in `Round.is_flower_ruled_out`.
// app.stet claims that no flower is saved without looking them up.
import ./bookmark { Bookmark }
import ./lessons { Pattern }
import ./progress

// This is only needed as the page opens, since the dealer never deals the kolam on its tile. It's
// slow, so it's skipped for a kolam that was begun, which has no flower left to lose.
pub fn is_ruled_out_at_opening(from: Bookmark) -> Bool {
  not from.is_begun() and progress.is_on_doorstep(from.pattern)
}

// Another tab may have added to the record or the doorstep since the kolam was opened.
pub fn is_ruled_out_at_hand_in(pattern: Pattern) -> Bool {
  progress.has_tried(pattern) or progress.is_on_doorstep(pattern)
}
