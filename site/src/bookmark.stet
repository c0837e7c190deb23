// An unfinished round, in the form that's saved for the next visit.
import json { Json }
import ./grid { Point }
import ./kolam { Choice }
import ./lessons { Pattern }

// The puzzle is made afresh from its seed, so nothing that was saved can break its rules.
pub data Bookmark {
  pattern: Pattern,
  choices: Map<Point, Choice> = Map(),

  // Ask `is_begun()` and not this, since the first release saved choices without it.
  begun_flag: Bool = false,
  is_practice: Bool = false,

  // The shelf numbers each change that it saves, since two tabs' versions may be alike in all else.
  version: Int = 0,
}

pub Bookmark is Json { begun_flag as "is_begun" }

// A kolam is begun from its first choice on, even if its board has been emptied since.
pub fn Bookmark.is_begun(self) -> Bool { @begun_flag or not @choices.is_empty() }
