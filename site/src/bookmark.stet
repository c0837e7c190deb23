// An unfinished round, in the form that's saved for the next visit.
import json { Json }
import ./attempt { Attempt }
import ./grid { Point }
import ./kolam { Choice }
import ./lessons { Pattern }

pub data Bookmark { pattern: Pattern, choices: Map<Point, Choice> = Map() }
pub Bookmark is Json

// The puzzle is made afresh from its seed, so nothing that was saved can break its rules.
pub fn Bookmark.attempt(self) -> Attempt {
  var attempt = Attempt(@pattern.puzzle())
  for gap, choice in @choices { attempt.choose(gap, choice) }
  attempt
}
