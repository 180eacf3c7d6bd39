import ./cloth { weave }
import ./notation { known }

fn ranges(stretches: [Stretch]) -> List<(Int, Int)> {
  stretches.map(it => (Int(it.from), Int(it.to)))
}

test "a thread's stretches are found on each face, up to the carpet's ends" {
  // Each warp is under at one row in twelve.
  cloth = weave(known("r1r1-b1b1b1bb1b1b1b1b1b1b1b1"))
  expect ranges(along(cloth, :warp(0), :top)) == [(0, 3), (4, 15), (16, 27), (28, 36)]
  expect ranges(along(cloth, :warp(0), :underside)) == [(3, 4), (15, 16), (27, 28)]
  expect ranges(along(cloth, :weft(3), :top)) == [(0, 24)]
  expect along(cloth, :weft(3), :underside).is_empty()
}

test "a stretch is pinned just past each end, but not off the carpet" {
  expect Stretch { thread: :warp(2), from: 4, to: 9 }.pins()
    == [Spot { column: 2, row: 3 }, Spot { column: 2, row: 9 }]
  expect Stretch { thread: :weft(2), from: 0, to: 5 }.pins() == [Spot { column: 5, row: 2 }]
  expect Stretch { thread: :weft(2), from: 0, to: 24 }.pins().is_empty()
}

test "an open crossing joins the stretches on either side of it" {
  var cloth = weave(known("r1r2-b1b2"))
  expect longest(on_face(cloth, :top)) == 1
  cloth.pull_open([Spot { column: 4, row: 7 }])
  expect ranges(along(cloth, :warp(4), :top)).has((6, 9))
  expect longest(on_face(cloth, :top)) == 3
}

test "the next thread in becomes the edge" {
  var cloth = weave(known("r3r1r2r1r2r1r2r1-b1b2"))
  expect longest(on_edge(cloth, :left)) == 36 and longest(on_edge(cloth, :right)) == 1
  _ = cloth.shed()
  expect outermost(cloth, :left) == :warp(1)
  expect outermost(cloth, :right) == :warp(23) and outermost(cloth, :front) == :weft(0)
  expect longest(on_edge(cloth, :left)) == 1
}
