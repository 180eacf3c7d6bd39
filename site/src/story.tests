import ./rules/flight { fly }
import ./rules/notation { known }

fn told(code: Str, route: [Obstacle]) -> List<Text> {
  steps = fly(known(code), route).log.steps
  notes(steps.filter(step => step.stop == route.size - 1)).map(line => line.text)
}

test "threads are named by their places in the repeat, once each and in order" {
  pattern = known("r1r2r1-b1b2")
  expect name_sources(pattern, [:weft(3), :warp(5), :warp(0), :warp(2)]) == "threads 1, 3 and row 2"
  expect name_sources(pattern, [:weft(0), :weft(35)]) == "rows 1, 2"
  expect name_sources(pattern, all_threads()) == "every thread and every row"
}

test "threads that were never caught are told apart from those that they loosened" {
  // Thread 3 is never raised, and is all that catches row 3.
  expect told("g1g2r3-b1b2b12", [:take_off])
    == ["8 never properly caught: thread 3.", "That loosened 12 more: row 3."]
}

test "a fall gives the figure that caused it" {
  expect told("g1r2r1r2-b1b2", [:take_off]) == ["Sank with 108 lift. It takes 150 to stay up."]
  expect told("g1g2r1r2-b1b2", [:take_off, :gate(3)]) == ["Clipped the gate at 4° of tilt."]

  // All 360 crossings that show are in the left half of a repeat, 6 half threads from its middle.
  expect told("g1g1g1g1g1g1r2r3r2r3r2r3-b12b13b12b13b12b3", [:take_off])
    == ["Tipped over at 21°. A carpet can bear 20°."]
}

test "a hazard says which face and which part of the carpet it goes for" {
  expect Course.thicket.route()[1..5].map(demand) == [
    "snag stretches of 4+ underneath, at the back",
    "needs 260 lift",
    "snag stretches of 4+ underneath, on the right",
    "snag stretches of 8+ on top, in the middle",
  ]
  expect Course.tour.route()[2..5].map(demand) == [
    "frays stretches of 3+ on the right edge",
    "snag stretches of 6+ on top, at the front",
    "allows 3° of tilt",
  ]
}

test "a gust that frays three threads isn't said to take every thread" {
  expect told("r2g1-b23b1b13b1256b13", [:take_off, :gust(3, :left)])
    == ["Snagged threads 1, 2.", "3 pulled free: threads 1, 2."]
}

// The first `count` threads of one way stand in for a run of losses, and `others` for stray ones.
test "a list of threads reads back as just those of the repeat, and \"every\" leaves none out" (
  pattern: Pattern,
  way: Way,
  count: u8,
  others: List<Thread>,
) {
  all = all_threads().filter(it => it.way() == way)
  threads = all[..min(count, all.size)] + others.filter(it => it.way() == way)
  words = name_sources(pattern, threads).replace(",", "").split(' ').list()
  if all.all(it => threads.has(it)) {
    expect words.first() == "every"
  } else {
    numbers = Set.of(threads.map(it => Int(it.index() % pattern.size(way) + 1)))
    expect not words.has("every") and Set.of(words.filter_map(word => word.to_int())) == numbers
  }
}
