// The sentences that explain a marked kolam.
import ./grid { Point }
import ./kolam { Kolam }
import ./marking { Verdict }
import ./puzzle { Puzzle }
import ./symmetry { Method, Move, Part }

pub fn headline(puzzle: Puzzle, drawn: Kolam) -> Text {
  wrong = marking.mistakes(puzzle, drawn).size
  if wrong == 0 { return "The kolam is complete." }

  if marking.has_swapped_part(puzzle, drawn) { return "You used {mix_up(puzzle.symmetry.method)}." }
  "{wrong.with_noun("gap", "gaps")} to mend"
}

pub fn loop_count(loops: Int, dots: Int) -> Text {
  if loops == 1 {
    "One unbroken line goes round all {dots} dots."
  } else {
    "{loops} closed loops go round its {dots} dots."
  }
}

pub table mix_up(stated: Method) -> Str {
  :turning   => "a mirror in place of a turn"
  :mirroring => "a turn in place of a mirror"
}

pub table participle(method: Method) -> Str {
  :turning   => "turned"
  :mirroring => "mirrored"
}

pub table part_name(part: Part) -> Str {
  :right_half   => "Right half"
  :top_right    => "Top right"
  :bottom_right => "Bottom right"
  :bottom_left  => "Bottom left"
}

pub fn on_part(verdict: Verdict, stated: Method) -> Text {
  other = participle(stated.other())
  match verdict {
    :right => "Correct"
    :swapped => "All {other}, not {participle(stated)}"
    :flawed(0, slips) => slips.with_noun("slip", "slips")
    :flawed(mix_ups, 0) => "{mix_ups.with_noun("gap", "gaps")} as if {other}"
    :flawed(mix_ups, slips) =>
      "{on_part(:flawed(mix_ups, 0), stated)}, and {on_part(:flawed(0, slips), stated)}"
  }
}

pub fn on_comparison(acted_out: Method, stated: Method, copied_by: [Move]) -> Text {
  color = if acted_out == stated { "green" } else { "yellow" }
  "The {color} lines are the shown part, {participle(acted_out)}. Your own lie faintly under them."
    + if copied_by.has(:flip_diagonal) {
      " The bottom right has one mirror and one turn."
    } else {
      ""
    }
}

// The move that a part calls for, and the one that would swap it.
table moves(part: Part, stated: Method) -> (Str, Str) {
  :right_half   | :turning   => ("A half turn", "A mirror")
  :right_half   | :mirroring => ("A mirror", "A half turn")
  :bottom_right | :turning   => ("A half turn", "A mirror on the diagonal")
  :bottom_right | :mirroring => ("Mirroring twice", "A mirror and then a quarter turn")
  _             | :turning   => ("A quarter turn", "A mirror")
  _             | :mirroring => ("A mirror", "A quarter turn")
}

// Says where a wrong gap should have come from, and for a mix-up, where it seems to have.
pub fn on_mistake(puzzle: Puzzle, drawn: Kolam, gap: Point) -> Text {
  part = puzzle.symmetry.portion.part_at(gap) else panic("a mistake is always in a hidden gap")
  (right, wrong) = moves(part, puzzle.symmetry.method)
  (wanted, chosen) = (puzzle.target.at(gap).name, drawn.at(gap).name)
  "{right} carries the green gap here, so the lines should {wanted}. "
    + match marking.fault_at(puzzle, drawn, gap) {
      :mix_up => "{wrong} would carry the dotted one here, where they {chosen}, as yours do."
      :slip => "Yours {chosen}."
    }
}
