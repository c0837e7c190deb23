import ./record { Grade, record_of }

// What "Practice" deals after these tries, or "Keep practicing" after a round of a lesson.
fn picked(tries: [(Lesson, Grade)], after: Lesson? = none) -> Lesson {
  next_lesson(record_of(tries), after.map(lesson => lessons.symmetry_of(lesson)))
}

test "the fewest right comes first, then the most mixed up, then the untried, then the stalest" {
  expect picked([]) == 1 and picked([], after: 10) == 2
  expect picked([(1, :right), (2, :right), (2, :mixed_up), (6, :right)]) == 5
  expect picked([(1, :slipped), (7, :mixed_up), (9, :mixed_up), (9, :mixed_up)]) == 6
  expect picked([(1, :helped), (2, :slipped)]) == 5
  expect picked([(3, :helped), (9, :helped), (8, :helped), (4, :helped), (3, :helped)]) == 9
}

test "a try that has left its row no longer counts" {
  others: List<(Lesson, Grade)> = [(2, :helped), (5, :helped), (6, :helped)]
  five = List.filled(5, (Lesson(3), Grade.helped))
  expect picked([(Lesson(1), Grade.right)] + five + others) == 3
  expect picked(others + [(Lesson(1), Grade.mixed_up)] + five) == 2
}

test "it goes up, stays, goes down or starts again, and stops at either end" {
  // Each is a lesson, and where right, helped, mixed up and slipped lead from it.
  steps: List<(Lesson, List<Lesson>)> = [
    (1, [3, 1, 1, 1]), (3, [10, 3, 1, 1]), (10, [10, 10, 1, 3]),
    (2, [4, 2, 2, 2]), (4, [7, 4, 2, 2]), (7, [12, 7, 2, 4]), (12, [12, 12, 2, 7]),
    (5, [8, 5, 5, 5]), (8, [8, 8, 5, 5]),
    (6, [9, 6, 6, 6]), (9, [11, 9, 6, 6]), (11, [11, 11, 6, 9]),
  ]
  for (lesson, wanted) in steps {
    symmetry = lessons.symmetry_of(lesson)
    expect Grade.all.map(grade => lesson_in(record_of([(lesson, grade)]), symmetry)) == wanted
  }
}

const ladders: List<List<Lesson>> = [[1, 3, 10], [2, 4, 7, 12], [5, 8], [6, 9, 11]]

// A plain model, which strikes rows out one rule at a time.
fn model(tries: [(Lesson, Grade)], after: Lesson?) -> Lesson {
  var rows = List.filled(4, List<(Lesson, Grade)>()), waiting: List<Int> = [0, 1, 2, 3]
  for (lesson, grade) in tries {
    i = ladders.find_where(ladder => ladder.has(lesson)) else panic("every lesson has a ladder")
    rows[i].push((lesson, grade))
    if rows[i].size > 5 { rows[i].remove(0) }
    waiting.retain(other => other != i)
    waiting.push(i)
  }

  if after is some(done) { waiting.retain(i => not ladders[i].has(done)) }
  rights = rows.map(row => row.count(made => made.1 == :right))
  fewest = waiting.map(i => rights[i]).min()
  waiting.retain(i => rights[i] == fewest)
  mix_ups = rows.map(row => row.count(made => made.1 == :mixed_up))
  most = waiting.map(i => mix_ups[i]).max()
  waiting.retain(i => mix_ups[i] == most)

  ladder = ladders[waiting[0]]
  (lesson, grade) = rows[waiting[0]].last() else return ladder[0]
  rung = ladder.find(lesson) else panic("it's on its ladder")
  match grade {
    :right => ladder[min(rung + 1, ladder.size - 1)]
    :helped => lesson
    :slipped => ladder[max(rung - 1, 0)]
    :mixed_up => ladder[0]
  }
}

test "it agrees with a plain model" (tries: List<(Lesson, Grade)>, after: Lesson?) {
  expect picked(tries, after: after) == model(tries, after)
}
