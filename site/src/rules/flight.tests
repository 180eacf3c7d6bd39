import ./notation { known }
import ./obstacle { Patch }
import ./thread { Thread }

const plain = "g1g2-b1b2"
const twill = "g1g2g3g4-b123b234b134b124"

fn losses(flight: Flight) -> List<List<Thread>> {
  flight.log.steps.filter_map(step => if step.event is :unraveled(lost) {
    some(lost)
  } else {
    none
  })
}

test "a carpet stops at the first wall that's too high" {
  flight = fly(known(plain), [:take_off, :wall(432), :wall(433), :home])
  expect flight.fall() == :hit_wall and flight.log.last().stop == 2
  expect flight.awards().is_empty()
}

test "threads that were never caught go at take-off" {
  flight = fly(known("g1g2g1g2g1g2g1r3-b1b2"), [:take_off, :home])
  expect losses(flight) == [[:warp(7), :warp(15), :warp(23)]]
  expect flight.awards() == [:home]
}

test "a gust frays a loose edge inward, a thread at each puff" {
  route: List<Obstacle> = [:take_off, :gust(3, :right), :home]
  expect losses(fly(known(twill), route)) == [[:warp(23)], [:warp(22)], [:warp(21)]]
  expect losses(fly(known(plain), route)).is_empty()
}

test "a snag costs no thread while enough catches remain" {
  peck = Obstacle.crows(3, Patch { left: 0, right: 8, front: 0, back: 12 })
  flight = fly(known(twill), [:take_off, peck, :home])
  expect flight.log.steps.any(step => step.event is :snagged(_))
  expect flight.awards() == [:home, :whole]
}

test "one wave of losses sets off another, and the carpet sinks" {
  // In this twill, the crossings that pin the warp are all that catch the weft.
  flock = Obstacle.crows(3, Patch { left: 0, right: 20, front: 0, back: 36 })
  flight = fly(known(twill), [:take_off, flock, :home])
  expect losses(flight).map(wave => wave.size) == [20 + 36, 4]
  expect flight.fall() == :sank
}

test "the star goes to a carpet that reaches it and comes home" {
  expect fly(known(plain), [:take_off, :star(432), :home]).awards() == [:home, :whole, :star]
  expect fly(known(plain), [:take_off, :star(433), :home]).awards() == [:home, :whole]
  expect fly(known(plain), [:take_off, :star(432), :wall(500)]).awards().is_empty()
}

test "the star takes the lift that the carpet has when it gets there" {
  gust = Obstacle.gust(3, :right)
  expect fly(known(twill), [:take_off, :star(648), gust, :home]).awards() == [:home, :star]
  expect fly(known(twill), [:take_off, gust, :star(648), :home]).awards() == [:home]
}
