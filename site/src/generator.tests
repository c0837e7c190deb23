import ./symmetry { Method }

// These read a kolam by its coordinates, so that they share nothing with the code for symmetries.
fn crosses(kolam: Kolam, x: Int, y: Int) -> Bool { kolam.at(Point { x, y }) == :cross }

fn is_mirrored(kolam: Kolam, portion: Portion) -> Bool {
  kolam.grid.gaps().all(gap => {
    here = crosses(kolam, gap.x, gap.y)
    here == crosses(kolam, -gap.x, gap.y)
      and (portion == :half or here == crosses(kolam, gap.x, -gap.y))
  })
}

fn is_turned(kolam: Kolam, portion: Portion) -> Bool {
  kolam.grid.gaps().all(gap => {
    here = crosses(kolam, gap.x, gap.y)
    here == crosses(kolam, -gap.x, -gap.y)
      and (portion == :half or here == crosses(kolam, gap.y, -gap.x))
  })
}

test "a pattern has its own symmetry, and never the other one too" (
  grid: Grid,
  symmetry: Symmetry,
  seed: Int,
) {
  target = generate(grid, symmetry, seed).target
  expect is_mirrored(target, symmetry.portion) == (symmetry.method == :mirroring)
  expect is_turned(target, symmetry.portion) == (symmetry.method == :turning)
}

test "every grid has a puzzle of every symmetry, which its seed brings back" {
  symmetry = Symmetry {
    portion: each(Portion.half, Portion.quarter),
    method: each(Method.mirroring, Method.turning),
  }

  for grid in Grid.all {
    expect generate(grid, symmetry, 7) == generate(grid, symmetry, 7)
  }
}

test "patterns vary, and seldom leave a dot alone" {
  var seen = Set<List<Point>>(), with_rings = 0
  for seed in 0..40 {
    target = generate(:octagon, Symmetry { portion: :half, method: :turning }, seed).target
    seen.add(target.grid.gaps().filter(gap => target.at(gap) == :cross))
    if loops.trace(target).any(line => line.size == 4) { with_rings += 1 }
  }

  expect seen.size >= 35
  expect with_rings <= 2
}

test "the smallest diamond seldom leaves a dot alone, though it has four tips" {
  symmetry = Symmetry { portion: :half, method: :turning }
  var with_rings = 0
  for seed in 0..100 {
    lines = loops.trace(generate(:small_diamond, symmetry, seed).target)
    if lines.any(line => line.size == 4) { with_rings += 1 }
  }

  expect with_rings <= 5
}
