import ./cloth { weave }
import ./notation { known }

fn trim_of(text: Str) -> Trim { trim(weave(known(text))) }

test "magic yarn lifts only where it's on top" {
  expect trim_of("g1g2-b1b2") == Trim { lift: 432, roll: 0, pitch: 0 }
  expect trim_of("g1g2g3g4-b123b234b134b124").lift == 648
  expect trim_of("r1r2r3r4-g123g234g134g124").lift == 216
  expect trim_of("r1r2-b1b2").lift == 0
}

test "the side with more magic showing rides higher" {
  // Columns 0, 4 … 20 show 18 times each, at an average of 3 half threads left of the middle.
  expect trim_of("g1r2r1r2-b1b2") == Trim { lift: 108, roll: -3, pitch: 0 }
  expect trim_of("r1r2r1g2-b1b2") == Trim { lift: 108, roll: 3, pitch: 0 }

  // Rows 0, 12 and 24 show 12 times each, at an average of 11 half threads forward.
  expect trim_of("r1r2-g1b2b1b2b1b2b1b2b1b2b1b2") == Trim { lift: 36, roll: 0, pitch: 2 }
}

fn without_left_edge(text: Str) -> Trim {
  var cloth = weave(known(text))
  cloth.pull_open(List.filled_by(rows, row => Spot { column: 0, row }))
  expect cloth.shed() == [:warp(0)]
  trim(cloth)
}

test "a lost magic thread takes its lift with it, and a lost wool one uncovers magic" {
  expect without_left_edge("g1g2-b1b2") == Trim { lift: 414, roll: 4, pitch: 0 }
  expect without_left_edge("r1r2-g1g2") == Trim { lift: 450, roll: -4, pitch: 0 }
}

test "the spool pays for each whole thread" {
  expect magic_used(weave(known("g1r2r1r2r1-b1g2b1b2b1"))) == 5 * 36 + 7 * 24
}

test "a carpet never has more lift than magic yarn" (pattern: Pattern) {
  expect trim(weave(pattern)).lift <= magic_used(weave(pattern))
}
