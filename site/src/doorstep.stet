// The kolams that a learner has finished. One is kept for each lesson.
import json { Json }
import ./lessons { Lesson, Seed }

// A kolam earns a flower if it was right the first time, with no second look.
pub data Finished { seed: Seed, has_flower: Bool }

pub type Doorstep { pub readonly finished: Map<Lesson, Finished> }
pub Doorstep is Json

pub fn Doorstep.new() -> Doorstep { Doorstep { finished: Map() } }

pub fn Doorstep.has_flower(self, lesson: Lesson) -> Bool {
  @finished.get(lesson)?.has_flower else false
}

// The newest kolam takes its lesson's place, unless that would lose a flower.
pub fn Doorstep.add(edit self, lesson: Lesson, kolam: Finished) {
  claim @finished.has(lesson)
  claim @has_flower(lesson) == (kolam.has_flower or old @has_flower(lesson))
  claim every other: Lesson {
    other == lesson or @finished.get(other) == (old @finished).get(other)
  }

  if kolam.has_flower or not @has_flower(lesson) { @finished[lesson] = kolam }
}

pub fn Doorstep.first_unfinished(self) -> Lesson? {
  for lesson in 1..=lessons.count {
    if not @finished.has(lesson) { return lesson }
  }

  none
}

test "a later kolam replaces an earlier one, but never takes its flower away" {
  var doorstep = Doorstep()
  for (seed, has_flower, kept) in [
    (1, false, 1), (2, false, 2), (3, true, 3), (4, false, 3), (5, true, 5),
  ] {
    doorstep.add(1, Finished { seed, has_flower })
    expect doorstep.finished.get(1)?.seed == kept
  }

  expect doorstep.first_unfinished() == 2
}
