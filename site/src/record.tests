import ./lessons { Lesson, Seed }

const half_turn = Symmetry { portion: :half, method: :turning }

// Each try is of a pattern of its own.
pub fn record_of(tries: [(Lesson, Grade)]) -> Record {
  var record = Record()
  for seed, (lesson, grade) in tries {
    record.add(Try { pattern: Pattern { lesson, seed }, grade })
  }

  record
}

fn half_turns(record: Record) -> List<Grade> { record.row(half_turn).map(made => made.grade) }

test "a row has the last five tries from all of its symmetry's lessons, oldest first" {
  record = record_of([
    (2, :helped), (4, :slipped), (1, :helped), (7, :right), (12, :mixed_up), (6, :slipped),
    (2, :right), (2, :helped),
  ])
  expect half_turns(record) == [:slipped, :right, :mixed_up, :right, :helped]
  expect symmetries.map(symmetry => record.row(symmetry).size) == [1, 5, 0, 1]
}

test "a pattern counts once, even after it has left its row" {
  var record = record_of([(2, :mixed_up)] + List.filled(5, (Lesson(2), Grade.helped)))
  first = Pattern { lesson: 2, seed: 0 }
  record.add(Try { pattern: first, grade: :right })
  expect half_turns(record) == List.filled(5, Grade.helped) and record.grade_of(first) == :mixed_up

  // The same number in another lesson is another pattern.
  record.add(Try { pattern: Pattern { lesson: 4, seed: 0 }, grade: :right })
  expect half_turns(record).last() == :right
}

test "a pattern that was handed in before there was a record adds nothing" {
  pattern = Pattern { lesson: 2, seed: 1 }
  var record = Record(earlier: [pattern])
  record.add(Try { pattern, grade: :helped })
  expect record.tries == [] and record.has_tried(pattern) and record.grade_of(pattern) is none
}

fn is_steady_after(grades: [Grade]) -> Bool {
  record_of(grades.map(grade => (Lesson(2), grade))).is_steady(half_turn)
}

test is_steady_after {
  []                                        => false
  [:right, :right]                          => false
  [:right, :right, :right]                  => true
  [:mixed_up, :slipped, :right, :right, :right] => true
  [:right, :right, :helped, :right, :right] => false
  [:right, :right, :right, :right, :helped] => false
}
