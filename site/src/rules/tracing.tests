import ./lineage { Mend }
import ./notation { known }

test "a thread that was added, and slid into the repeat, is told no other's flight" {
  flown = known("g1r2j3-b1b2")
  var lineage = Lineage(flown)
  for mend in [Mend.grow(:warp), :slide(:left), :shrink(:warp)] { lineage.mend(mend) }
  expect [3, 4, 5].map(column => flown_as(lineage, flown, :warp(column)))
    == [some(:warp(4)), some(:warp(5)), none]
}
