// How each pattern went, the first time that it was handed in.
import json { Json }
import ./lessons { Pattern }
import ./symmetry { Symmetry }

const row_length = 5
const steady_run = 3

// The record has a row for each of these.
pub const symmetries: List<Symmetry> = [
  Symmetry { portion: :half, method: :mirroring },
  Symmetry { portion: :half, method: :turning },
  Symmetry { portion: :quarter, method: :mirroring },
  Symmetry { portion: :quarter, method: :turning },
]

pub type Grade = right | helped | mixed_up | slipped
pub data Try { pattern: Pattern, grade: Grade }

pub fn Try.symmetry(self) -> Symmetry { lessons.symmetry_of(@pattern.lesson) }

pub type Record {
  // The oldest is first. A try stays here once it has left its row, so that it can't count again.
  pub readonly tries: List<Try>,

  // The patterns that are known to have been handed in before there was a record.
  pub readonly earlier: List<Pattern>,
}
  // No try is ever changed, moved or dropped.
  claim every method { @tries.starts_with(old @tries) and @earlier == old @earlier }

pub Record is Json

pub fn Record.new(earlier: [Pattern] = []) -> Record { Record { tries: [], earlier } }

pub fn Record.has_tried(self, pattern: Pattern) -> Bool {
  claim result == (@earlier.has(pattern) or any made in @tries { made.pattern == pattern })

  @earlier.has(pattern) or @grade_of(pattern) is not none
}

pub fn Record.grade_of(self, pattern: Pattern) -> Grade? {
  @tries.first_where(made => made.pattern == pattern)?.grade
}

pub fn Record.add(edit self, handed_in: Try) {
  // No pattern comes to count twice.
  claim every pattern: Pattern {
    @tries.count(made => made.pattern == pattern)
      <= max(1, (old @tries).count(made => made.pattern == pattern))
  }

  claim @tries
    == if old @has_tried(handed_in.pattern) { old @tries } else { old @tries + [handed_in] }

  if not @has_tried(handed_in.pattern) { @tries.push(handed_in) }
}

// A symmetry's last five tries, oldest first.
pub fn Record.row(self, symmetry: Symmetry) -> List<Try> {
  spec all = @tries.filter(made => made.symmetry() == symmetry)
  claim result.size == min(all.size, 5) and result == all[all.size - result.size..]

  tries = @tries.filter(made => made.symmetry() == symmetry)
  tries[max(0, tries.size - row_length)..]
}

pub fn Record.is_steady(self, symmetry: Symmetry) -> Bool {
  spec shown = @row(symmetry)
  claim result
    == (shown.size >= 3 and every i in shown.size - 3..shown.size { shown[i].grade == :right })

  row = @row(symmetry)
  row.size >= steady_run and row[row.size - steady_run..].all(made => made.grade == :right)
}

pub fn Record.is_all_steady(self) -> Bool {
  claim result == every symmetry: Symmetry { @is_steady(symmetry) }

  symmetries.all(symmetry => @is_steady(symmetry))
}
