import ./cloth { weave }
import ./notation { known }
import ./thread { Spot, rows }

test "a loss is counted against its place in the repeat, which needn't divide the carpet" {
  var cloth = weave(known("r1r2r1r2r3-b1b23b13b2b1b23b1"))
  cloth.pull_open(List.filled_by(rows, row => Spot { column: 13, row }))
  expect cloth.shed() == [:warp(13)]
  expect toll(cloth, Source { way: :warp, index: 3 }) == Toll { lost: 1, woven: 5 }
  expect toll(cloth, Source { way: :warp, index: 4 }) == Toll { lost: 0, woven: 4 }
  expect toll(cloth, Source { way: :weft, index: 0 }) == Toll { lost: 0, woven: 6 }
}

test "open crossings fold onto the repeat" {
  var cloth = weave(known("r1r2r1-b1b2b1b2"))
  cloth.pull_open([Spot { column: 7, row: 10 }, Spot { column: 1, row: 2 }])
  expect weak_spots(cloth) == Set.of([(1, 2)])
}
