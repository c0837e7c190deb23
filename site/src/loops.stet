// Follows a kolam's lines.
//
// A line travels a quarter of the way round a dot at a time. Where it turns, it goes on round the
// same dot. Where it crosses, it passes to the next dot, and goes round that one the other way.
import ./grid { Grid, Point }
import ./kolam { Kolam }

pub table Side | dx: Int | dy: Int {
  top          | 0       | -1
  right        | 1       | 0
  bottom       | 0       | 1
  left         | -1      | 0
}

pub fn Side.next(self, is_clockwise: Bool) -> Side {
  match self {
    :top => if is_clockwise { :right } else { :left }
    :right => if is_clockwise { :bottom } else { :top }
    :bottom => if is_clockwise { :left } else { :right }
    :left => if is_clockwise { :top } else { :bottom }
  }
}

// The point that's this many steps from a dot, on this side of it.
pub fn Side.of(self, dot: Point, steps: Int = 1) -> Point {
  Point { x: dot.x + @dx * steps, y: dot.y + @dy * steps }
}

// A quarter of the way round a dot, heading for one of its sides.
pub data Arc { dot: Point, toward: Side, is_clockwise: Bool }

// The same piece of line, drawn in the other direction.
pub fn Arc.reversed(self) -> Arc {
  Arc { dot: @dot, toward: @toward.next(not @is_clockwise), is_clockwise: not @is_clockwise }
}

// The direction from where an arc starts to where it ends.
spec fn Arc.heading(self) -> (Int, Int) {
  from = @reversed().toward
  (@toward.dx - from.dx, @toward.dy - from.dy)
}

// The arc that this one leads on to.
pub fn Arc.next(self, kolam: Kolam) -> Arc {
  require kolam.grid.has_dot(@dot)
  claim kolam.grid.has_dot(result.dot)

  // The line never jumps. It goes on from where this arc ends, and changes dots only to cross.
  claim result.reversed().toward.of(result.dot) == @toward.of(@dot)
  claim (result.dot != @dot) == (kolam.at(@toward.of(@dot)) == :cross)

  // It never doubles back, and it goes straight on through a crossing.
  claim result != @reversed()
  claim if result.dot != @dot { result.heading() == @heading() }

  match kolam.at(@toward.of(@dot)) {
    :turn => Arc { ..self, toward: @toward.next(@is_clockwise) }
    :cross => Arc {
      dot: @toward.of(@dot, steps: 2),
      toward: @toward.next(@is_clockwise),
      is_clockwise: not @is_clockwise,
    }
  }
}

// Two lines never run together into one.
pub proof fn lines_never_merge(kolam: Kolam, one: Arc, other: Arc) {
  require kolam.grid.has_dot(one.dot) and kolam.grid.has_dot(other.dot)
  claim if one.next(kolam) == other.next(kolam) { one == other }
}

// Each arc leads on to the next one in the list.
spec fn is_unbroken(kolam: Kolam, line: [Arc]) -> Bool {
  line.size > 0
    and (every arc in line { kolam.grid.has_dot(arc.dot) })
    and (every i in 1..line.size { line[i - 1].next(kolam) == line[i] })
}

// The line is unbroken, and its last arc leads on to its first, so it has no loose end.
pub spec fn is_loop(kolam: Kolam, line: [Arc]) -> Bool {
  is_unbroken(kolam, line) and line[line.size - 1].next(kolam) == line[0]
}

// The closed loops that together make up the kolam.
pub fn trace(kolam: Kolam) -> List<List<Arc>> {
  claim terminates
  claim every line in result { is_loop(kolam, line) }
  claim every arc: Arc {
    if kolam.grid.has_dot(arc.dot) {
      any line in result { line.has(arc) or line.has(arc.reversed()) }
    }
  }

  arcs = arcs_of(kolam.grid)
  var lines = List<List<Arc>>()
  for i, arc in arcs {
    // Every arc that's been passed is on one of the lines so far.
    invariant every passed in arcs[..i] {
      any line in lines { line.has(passed) or line.has(passed.reversed()) }
    }

    if not lines.any(line => line.has(arc) or line.has(arc.reversed())) {
      lines.push(follow(kolam, arc, arcs))
    }
  }

  lines
}

// Follows a line until it comes back to where it started.
fn follow(kolam: Kolam, start: Arc, arcs: [Arc]) -> List<Arc> {
  proved require kolam.grid.has_dot(start.dot)
  proved require every arc: Arc {
    if kolam.grid.has_dot(arc.dot) { arcs.has(arc) }
  }

  claim terminates
  claim is_loop(kolam, result) and result[0] == start

  var line: List<Arc> = [start]
  loop {
    invariant is_unbroken(kolam, line) and line[0] == start
    invariant every j in 0..line.size {
      every i in 0..j { line[i] != line[j] }
    }

    decreases arcs.count(arc => not line.has(arc))

    next = line[line.size - 1].next(kolam)
    if next == start { return line }

    // Lines never merge, so the only arc that this one could come back to is its first.
    prove every i in 1..line.size { line[i] != next } by {
      lines_never_merge(kolam, line[i - 1], line[line.size - 1])
    }

    line.push(next)
  }
}

fn arcs_of(grid: Grid) -> List<Arc> {
  claim every arc: Arc { result.has(arc) == grid.has_dot(arc.dot) }

  grid.dots().flat_map(arcs_around)
}

fn arcs_around(dot: Point) -> List<Arc> {
  claim every arc: Arc { result.has(arc) == (arc.dot == dot) }

  Side.all.map(toward => Arc { dot, toward, is_clockwise: true })
    + Side.all.map(toward => Arc { dot, toward, is_clockwise: false })
}
