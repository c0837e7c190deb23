// The kolams that a learner has finished. One is kept for each lesson.
import json { Json }
import ./lessons { Lesson, Seed }

// A kolam that was handed in right. flower.stet says when it has a flower.
pub data Finished { seed: Seed, has_flower: Bool }

pub type Doorstep { pub readonly finished: Map<Lesson, Finished> }
  claim every method {
    every lesson: Lesson {
      (if old @finished.has(lesson) { @finished.has(lesson) })
        and (if old @has_flower(lesson) { @has_flower(lesson) })
    }
  }

pub Doorstep is Json

pub fn Doorstep.new() -> Doorstep { Doorstep { finished: Map() } }

pub fn Doorstep.has_flower(self, lesson: Lesson) -> Bool {
  @finished.get(lesson)?.has_flower else false
}

// The newest kolam takes its lesson's place, unless that would lose a flower.
pub fn Doorstep.add(edit self, lesson: Lesson, kolam: Finished) {
  claim @finished.has(lesson)
  claim @finished.get(lesson)
    == if old @has_flower(lesson) and not kolam.has_flower {
      (old @finished).get(lesson)
    } else {
      some(kolam)
    }

  claim @has_flower(lesson) == (kolam.has_flower or old @has_flower(lesson))
  claim every other: Lesson {
    other == lesson or @finished.get(other) == (old @finished).get(other)
  }

  if kolam.has_flower or not @has_flower(lesson) { @finished[lesson] = kolam }
}

pub fn Doorstep.first_unfinished(self) -> Lesson? {
  claim if result is some(first) {
    not @finished.has(first) and every lesson in 1..first { @finished.has(lesson) }
  } else {
    every lesson: Lesson { @finished.has(lesson) }
  }

  for lesson in 1..=lessons.count {
    if not @finished.has(lesson) { return lesson }
  }

  none
}

test "a later kolam replaces an earlier one, but never takes its flower away" {
  var doorstep = Doorstep()
  for (seed, has_flower, kept) in [
    (1, false, 1), (2, false, 2), (3, true, 3), (4, false, 3), (5, true, 5),
  ] {
    doorstep.add(1, Finished { seed, has_flower })
    expect doorstep.finished.get(1)?.seed == kept
  }

  expect doorstep.first_unfinished() == 2
}
