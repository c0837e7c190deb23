// Decides from the record what the learner most needs to practice.
import ./lessons { Lesson }
import ./record { Grade, Record, symmetries }
import ./symmetry { Symmetry }

pub fn next_lesson(record: Record, just_done: Symmetry?) -> Lesson {
  claim lessons.symmetry_of(result) != just_done
  claim result == lesson_in(record, weakest(record, just_done))

  lesson_in(record, weakest(record, just_done))
}

fn weakest(record: Record, just_done: Symmetry?) -> Symmetry {
  claim result != just_done
  claim every other: Symmetry {
    other == just_done or other == result or is_needed_more(record, result, other)
  }

  // Of those that have never been tried, min_by gives the first.
  symmetries
      .filter(symmetry => symmetry != just_done)
      .min_by(
        symmetry => (
          count(record, symmetry, :right),
          -count(record, symmetry, :mixed_up),
          record.tries.find_last_where(made => made.symmetry() == symmetry) else -1,
        )
      )
    else panic("only one of the four is left out")
}

fn count(record: Record, symmetry: Symmetry, grade: Grade) -> Int {
  record.row(symmetry).count(made => made.grade == grade)
}

spec fn is_needed_more(record: Record, one: Symmetry, other: Symmetry) -> Bool {
  rights = record.row(one).count(made => made.grade == :right)
  other_rights = record.row(other).count(made => made.grade == :right)
  if rights != other_rights { return rights < other_rights }

  mix_ups = record.row(one).count(made => made.grade == :mixed_up)
  other_mix_ups = record.row(other).count(made => made.grade == :mixed_up)
  if mix_ups != other_mix_ups { return mix_ups > other_mix_ups }

  newest = record.tries.find_last_where(made => made.symmetry() == one)
  other_newest = record.tries.find_last_where(made => made.symmetry() == other)
  match (newest, other_newest) {
    (none, none) => (symmetries.find(one) else 0) < (symmetries.find(other) else 0)
    (none, some(_)) => true
    (some(_), none) => false
    (some(at), some(other_at)) => at < other_at
  }
}

fn lesson_in(record: Record, symmetry: Symmetry) -> Lesson {
  claim lessons.symmetry_of(result) == symmetry

  ladder = lessons.with_symmetry(symmetry)
  newest = record.row(symmetry).last() else return ladder[0]
  from = newest.pattern.lesson
  match newest.grade {
    :right => ladder.first_where(lesson => lesson > from) else from
    :helped => from
    :slipped => ladder.last_where(lesson => lesson < from) else from
    :mixed_up => ladder[0]
  }
}
