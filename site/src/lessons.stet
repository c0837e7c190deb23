// The twelve lessons, and the patterns that each can be practiced on.
import ./generator
import ./grid { Grid }
import ./puzzle { Puzzle }
import ./symmetry { Method, Portion, Symmetry }

pub const count = 12
pub const seeds = 1_000_000

pub type Lesson = Int where 1 <= it <= count
pub type Seed = Int where 0 <= it < seeds

// A lesson and a seed are all that it takes to make a puzzle again.
pub data Pattern { lesson: Lesson, seed: Seed }

// Links and saved kolams rely on these rows, so lessons.tests records them.
table plan(lesson: Lesson) -> (Grid, Portion, Method) {
  1  => (:small_square, :half, :mirroring)
  2  => (:small_square, :half, :turning)
  3  => (:square, :half, :mirroring)
  4  => (:small_diamond, :half, :turning)
  5  => (:square, :quarter, :mirroring)
  6  => (:square, :quarter, :turning)
  7  => (:octagon, :half, :turning)
  8  => (:diamond, :quarter, :mirroring)
  9  => (:lozenge, :quarter, :turning)
  10 => (:large_octagon, :half, :mirroring)
  11 => (:large_octagon, :quarter, :turning)
  12 => (:large_octagon, :half, :turning)
}

pub fn grid_of(lesson: Lesson) -> Grid { plan(lesson).0 }

pub fn symmetry_of(lesson: Lesson) -> Symmetry {
  (_, portion, method) = plan(lesson)
  Symmetry { portion, method }
}

// A symmetry's lessons, in order.
pub fn with_symmetry(symmetry: Symmetry) -> List<Lesson> {
  List.filled_by(count, i => Lesson(i + 1)).filter(lesson => symmetry_of(lesson) == symmetry)
}

pub fn Pattern.puzzle(self) -> Puzzle {
  claim result.symmetry == symmetry_of(@lesson) and result.target.grid == grid_of(@lesson)

  generator.generate(grid_of(@lesson), symmetry_of(@lesson), @seed)
}

// Reads the two numbers in a link, which may have been mistyped.
pub fn Pattern.parse(lesson: Str, seed: Str) -> Pattern? {
  Pattern { lesson: try Lesson.of(try lesson.to_int()), seed: try Seed.of(try seed.to_int()) }
}

expect Pattern.parse("12", "40") == Pattern { lesson: 12, seed: 40 }
expect Pattern.parse("13", "40") is none and Pattern.parse("1", "-1") is none
