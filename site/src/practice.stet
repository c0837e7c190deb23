// Decides from the record what the learner most needs to practice.
import ./lessons { Lesson }
import ./record { Record, Try, symmetries }
import ./symmetry { Symmetry }

pub fn next_lesson(record: Record, just_done: Symmetry?) -> Lesson {
  spec picked = lessons.symmetry_of(result)
  claim picked != just_done
  claim every other: Symmetry {
    other == just_done or other == picked or is_needed_more(record, picked, other)
  }

  claim is_next_step(record.row(picked).last(), result)

  weakest = symmetries
      .filter(symmetry => symmetry != just_done)
      .min_by(symmetry => standing(record, symmetry))
    else panic("only one of the four is left out")
  lesson_in(record, weakest)
}

// The lower this is, the more the symmetry needs practice.
fn standing(record: Record, symmetry: Symmetry) -> (Int, Int, Int, Int) {
  row = record.row(symmetry)
  (
    row.count(made => made.grade == :right),
    -row.count(made => made.grade == :mixed_up),
    record.tries.find_last_where(made => made.symmetry() == symmetry) else -1,
    symmetries.find(symmetry) else panic("every symmetry has a row"),
  )
}

spec fn is_needed_more(record: Record, one: Symmetry, other: Symmetry) -> Bool {
  rights = record.row(one).count(made => made.grade == :right)
  other_rights = record.row(other).count(made => made.grade == :right)
  if rights != other_rights { return rights < other_rights }

  mix_ups = record.row(one).count(made => made.grade == :mixed_up)
  other_mix_ups = record.row(other).count(made => made.grade == :mixed_up)
  if mix_ups != other_mix_ups { return mix_ups > other_mix_ups }

  newest = record.tries.find_last_where(made => made.symmetry() == one)
  other_newest = record.tries.find_last_where(made => made.symmetry() == other)
  match (newest, other_newest) {
    (none, none) => (symmetries.find(one) else 0) < (symmetries.find(other) else 0)
    (none, some(_)) => true
    (some(_), none) => false
    (some(at), some(other_at)) => at < other_at
  }
}

// Among its symmetry's lessons, this is the one that the newest try leads to.
spec fn is_next_step(newest: Try?, to: Lesson) -> Bool {
  every other: Lesson {
    if lessons.symmetry_of(other) == lessons.symmetry_of(to) {
      match newest {
        none => to <= other
        some(Try { pattern, grade }) => match grade {
          :right => pattern.lesson <= to
            and if pattern.lesson < other { pattern.lesson < to <= other }
          :helped => to == pattern.lesson
          :slipped => to <= pattern.lesson
            and if other < pattern.lesson { other <= to < pattern.lesson }
          :mixed_up => to <= other
        }
      }
    }
  }
}

fn lesson_in(record: Record, symmetry: Symmetry) -> Lesson {
  claim lessons.symmetry_of(result) == symmetry
  claim is_next_step(record.row(symmetry).last(), result)

  ladder = lessons.with_symmetry(symmetry)
  newest = record.row(symmetry).last() else return ladder[0]
  from = newest.pattern.lesson
  match newest.grade {
    :right => ladder.first_where(lesson => lesson > from) else from
    :helped => from
    :slipped => ladder.last_where(lesson => lesson < from) else from
    :mixed_up => ladder[0]
  }
}
