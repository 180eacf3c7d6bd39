import ./notation { known }
import ./thread { rows }

test "a loss is counted against its place in the repeat, which needn't divide the carpet" {
  var cloth = weave(known("r1r2r1r2r3-b1b23b13b2b1b23b1"))
  cloth.pull_open(List.filled_by(rows, row => Spot { column: 13, row }))
  expect cloth.shed() == [:warp(13)]
  expect since_woven(cloth).toll(Source { way: :warp, index: 3 }) == Toll { lost: 1, woven: 5 }
  expect since_woven(cloth).toll(Source { way: :warp, index: 4 }) == Toll { lost: 0, woven: 4 }
  expect since_woven(cloth).toll(Source { way: :weft, index: 0 }) == Toll { lost: 0, woven: 6 }
}

test "open crossings fold onto the repeat" {
  var cloth = weave(known("r1r2r1-b1b2b1b2"))
  cloth.pull_open([Spot { column: 7, row: 10 }, Spot { column: 1, row: 2 }])
  expect since_woven(cloth).opened_in_repeat() == Set.of([(1, 2)])
}

test "a loss isn't blamed on another thread with the same settings" {
  // This is Coin chain, whose threads 1 and 8 are both red, and on frame 1.
  var cloth = weave(known("r1r2g3g4g4g3r2r1-b134b234b123j124j124b123b234b134"))
  cloth.pull_open(List.filled_by(rows, row => Spot { column: 15, row }))
  expect cloth.shed() == [:warp(15)]
  expect since_woven(cloth).toll(Source { way: :warp, index: 7 }) == Toll { lost: 1, woven: 3 }
  expect since_woven(cloth).toll(Source { way: :warp, index: 0 }) == Toll { lost: 0, woven: 3 }
}
