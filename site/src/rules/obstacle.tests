import ./cloth { weave }
import ./notation { known }
import ./thread { Thread }

const everywhere = Patch { left: 0, right: 24, front: 0, back: 36 }

// Every other warp floats over 5, starting with the left edge.
const long_on_top = "g1r2g1r3-b12b13b12b13b12b3"

test "crows take hold on top, and thorns underneath" {
  cloth = weave(known("g1r2-b12b1b12b1b12b"))
  expect Obstacle.crows(5, everywhere).snags(cloth).count(it => it.thread is :warp(_)) == 12 * 6
  expect Obstacle.thorns(5, everywhere).snags(cloth).all(it => it.thread is :weft(_))
}

test "a stretch snags if it's just long enough, and touches the patch" {
  cloth = weave(known(long_on_top))
  corner = Patch { left: 1, right: 3, front: 4, back: 6 }
  expect Obstacle.crows(5, corner).snags(cloth) == [Stretch { thread: :warp(2), from: 0, to: 5 }]
  expect Obstacle.crows(6, everywhere).snags(cloth).is_empty()
}

test "a gust finds only its own edge" {
  cloth = weave(known(long_on_top))
  expect Obstacle.gust(3, :left).snags(cloth).map(it => it.thread) == List.filled(6, Thread.warp(0))
  expect Obstacle.gust(3, :right).snags(cloth).is_empty()
}

test "each limit lets through a carpet that just meets it" {
  expect Obstacle.wall(300).fall(Trim { lift: 300, roll: 20, pitch: -20 }) is none
  expect Obstacle.wall(300).fall(Trim { lift: 299, roll: 0, pitch: 0 }) == :hit_wall
  expect Obstacle.gate(2).fall(Trim { lift: 150, roll: -2, pitch: 2 }) is none
  expect Obstacle.gate(2).fall(Trim { lift: 150, roll: 0, pitch: -3 }) == :clipped_gate
  expect Obstacle.home.fall(Trim { lift: 149, roll: 0, pitch: 0 }) == :sank
  expect Obstacle.home.fall(Trim { lift: 400, roll: -21, pitch: 0 }) == :overturned
}
