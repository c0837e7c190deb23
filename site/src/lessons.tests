// Links and saved kolams hold only a lesson and a seed, and some of each are already out in the
// world. So these tests record what the page has always dealt. If one fails, don't record it again:
// leave the old patterns as they are, and give the new ones lessons or seeds of their own.
import codec
import sha256
import ./kolam { Kolam }

// Each row of gaps is a word, with an x where the lines cross and a t where they turn.
fn spelled(kolam: Kolam) -> Text {
  var rows = Map<Int, Text>()
  for gap in kolam.grid.gaps() {
    rows.get_or_insert(gap.y, "").add(if kolam.at(gap) == :cross { "x" } else { "t" })
  }

  rows.values().join(" ")
}

fn setting(lesson: Lesson) -> Text {
  puzzle = Pattern { lesson, seed: 0 }.puzzle()
  "{puzzle.target.grid.name} {puzzle.symmetry.portion.name} {puzzle.symmetry.method.name}"
}

test setting {
  1  => "small_square half mirroring"
  2  => "small_square half turning"
  3  => "square half mirroring"
  4  => "small_diamond half turning"
  5  => "square quarter mirroring"
  6  => "square quarter turning"
  7  => "octagon half turning"
  8  => "diamond quarter mirroring"
  9  => "lozenge quarter turning"
  10 => "large_octagon half mirroring"
  11 => "large_octagon quarter turning"
  12 => "large_octagon half turning"
}

fn kolam_of(lesson: Lesson, seed: Seed) -> Text {
  spelled(Pattern { lesson, seed }.puzzle().target)
}

test kolam_of {
  1, 2027  => "xx txt xx xxx xx"
  2, 2027  => "xx xxt tt txx xx"
  3, 2027  => "xxx txxt xtx txxt ttt xttx xxx"
  4, 2027  => "x xt xtx xxxx xtx tx x"
  5, 2027  => "xxx txxt xtx xttx xtx txxt xxx"
  6, 2027  => "xxt ttxx xxt xxxx txx xxtt txx"
  7, 2027  => "xx xtt xxtx xtxxt xttx txxtx xtxx ttx xx"
  8, 2027  => "x xx xxx xxxx ttxtt xxxxxx ttxtt xxxx xxx xx x"
  9, 2027  => "x tx ttx xxxt xxxxt xtxxtx txxxx txxx xtt xt x"
  10, 2027 => "xx xxx xttx ttxtt ttxxtt xxtxtxx xxxxxx ttxxxtt xxxxxx xtxtx tttt xxx xx"
  11, 2027 => "xx xxt xtxt ttxtx ttxttx xxtxxtx xxxxxx xtxxtxx xttxtt xtxtt txtx txx xx"
  12, 2027 => "xx xxt xtxx xxxtt xtxxxx txxxxtx tttttt xtxxxxt xxxxtx ttxxx xxtx txx xx"
}

// A small change to the generator leaves most patterns alone, so this takes in many of them, from
// the first seed to the last.
fn fingerprint(lesson: Lesson) -> Text {
  var kolams = ""
  for seed in 0..=999_999 by 27_027 { kolams.add("{kolam_of(lesson, seed)}\n") }
  codec.hex(sha256.sha256(kolams)[..8])
}

test fingerprint {
  1  => "324961187d08f1b1"
  2  => "938ebc25ef6c22ff"
  3  => "88835c5649ea782a"
  4  => "0b4cbad4325cf47f"
  5  => "c090daa581c9bd28"
  6  => "f868c54230ada758"
  7  => "ad79a4055157ab5a"
  8  => "efae867b2e016bac"
  9  => "8dfa375b39809af3"
  10 => "d9ca9311f582672c"
  11 => "f4edb0ba7c0ed28b"
  12 => "004e156a9dba1c6c"
}

// The dealer tries seeds until it finds a kolam that's neither on the board nor on the doorstep.
test "every lesson has at least three kolams, which a few seeds find" {
  lesson = each(1..=12)
  expect Set.of(List.filled_by(8, seed => kolam_of(lesson, seed))).size >= 3
}
