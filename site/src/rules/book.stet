// The pattern book: old weaves to start from.
import ./course { Course }
import ./notation
import ./pattern { Pattern }

pub table Weave | title: Str      | code: Str {
  plain         | "Plain weave"   | "g1r2r1g2-b1b2b1b2"
  twill         | "Twill"         | "g1r2j3g4-b123b234b134b124"
  satin         | "Satin"         | "g1r2g3r4g5r6-b23456b12456b12346b13456b12345b12356"
  chain         | "Coin chain"    | "r1r2g3g4g4g3r2r1-b134b234b123j124j124b123b234b134"
  lanterns      | "Lanterns"      | "g1g2r3r4r5g6g6r5r4r3g2g1-b2345b1234b1236b1256j1456j3456j3456j1456b1256b1236b1234b2345"
  peacock       | "Peacock's eye" | "j1j2j3g4g5g6g6g5g4j3j2j1-b1236b1256b1456b3456r2345r1234r1234r2345b3456b1456b1256b1236"
  trellis       | "Trellis"       | "g1g2r3r4r5g6r5r4r3g2-b2345b1234b1236b1256w1456w3456w1456b1256b1236b1234"
  compass       | "Compass rose"  | "r1g2g3g4r5r6r5g4g3g2-b345b234b123b126j156j456j156b126b123b234"
}

pub fn Weave.pattern(self) -> Pattern { notation.known(@code) }

// What's on the loom when a course is first opened. Each has the flaw that its course finds out.
pub table starter(course: Course) -> Weave {
  :orchard => :chain
  :thicket => :lanterns
  :strait  => :peacock
  :bazaar  => :trellis
  :tour    => :compass
}
