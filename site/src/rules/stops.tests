import ./book { Weave, starter }
import ./course { Course }
import ./flight { fly }
import ./notation { known }
import ./obstacle { Patch }

fn first_flight(course: Course) -> Logbook { fly(starter(course).pattern(), course.route()).log }

// The crossings opened, the threads lost and the dots on the loom.
fn counts(log: Logbook, stop: Size) -> (Size, Size, Size) {
  done = damage_at(log, stop)
  (done.opened().size, done.lost().size, done.opened_in_repeat().size)
}

test "Thorn Valley's damage is divided among three stops" {
  log = first_flight(:thicket)
  expect [1, 3, 4].map(stop => counts(log, stop)) == [(64, 1, 36), (66, 4, 44), (13, 2, 10)]
  expect [0, 2, 5, 6, 7].all(stop => damage_at(log, stop).is_empty())
  expect damage_at(log, 3).before.lost_threads() == [:weft(35)]
}

test "take-off can lose threads without opening anything" {
  log = fly(known("g1r3g1r3-b12b13b12b1b12b3"), Course.orchard.route()).log
  expect counts(log, 0) == (0, 6, 0)
}

test "a stop is finished only once the carpet has been judged there" {
  // The steps are: woven, take-off and wall passed, snagged, unraveled, crows passed.
  log = first_flight(:orchard)
  expect [0, 1].map(seen => is_finished(log, 0, seen)) == [false, true]
  expect [3, 4, 5, 6].map(seen => is_finished(log, 2, seen)) == [false, false, true, true]
}

test "a stop's damage is what its own steps did" (weave: Weave, course: Course) {
  log = fly(weave.pattern(), course.route()).log
  for stop in 0..log.route.size {
    var pins = List<Spot>(), lost = List<Thread>()
    for step in log.steps.filter(it => it.stop == stop) {
      if step.event is :snagged(stretches) { pins.extend(stretches.flat_map(it => it.pins())) }
      if step.event is :unraveled(wave) { lost.extend(wave) }
    }

    done = damage_at(log, stop)
    expect Set.of(done.opened()) == Set.of(pins) and Set.of(done.lost()) == Set.of(lost)
  }
}

test "a gust's target is the edge that the carpet has when it gets there" {
  (left, front) = (Obstacle.gust(3, :left), Obstacle.gust(3, :front))
  log = fly(known("g1g2g3g4-b123b234b134b124"), [:take_off, left, left]).log
  expect left.target(damage_at(log, 1).before) == Patch { left: 0, right: 1, front: 0, back: 36 }
  expect left.target(damage_at(log, 2).before) == Patch { left: 3, right: 4, front: 0, back: 36 }
  expect front.target(log.last().cloth) == Patch { left: 0, right: 24, front: 0, back: 1 }
}

test "the orchard's first crows take 16 stretches on top, which wrap around the repeat" {
  snags = snags_at(first_flight(:orchard), 2)
  expect snags.size == 16 and snags.all(it => it.face == :top)
  third = snags.filter(it => it.stretch.thread == :warp(2))
  expect third.map(it => (it.stretch.from + 1, it.stretch.to))
    == [(6, 11), (14, 19), (22, 27), (30, 35)]
  expect fold_onto_repeat(starter(:orchard).pattern(), third[..1])
    == Set.of([5, 6, 7, 0, 1, 2].map(row => Cover { column: 2, row, way: :warp, face: :top }))
}

test "thorns take stretches underneath, and a gust has those of every puff" {
  expect Set.of(snags_at(first_flight(:thicket), 3).map(it => it.face)) == Set.of([Face.underside])
  frayed = snags_at(first_flight(:strait), 1)
  expect Set.of(frayed.map(it => it.stretch.thread)) == Set.of([Thread.warp(0), Thread.warp(1)])
}

test "a gust's stretches each have their own face" {
  log = fly(known("r1g2r3g2r3g2-b12b13b12b3b2b3"), Course.strait.route()).log
  foremost = snags_at(log, 1).filter(it => it.stretch.to <= 6)

  // The last is the second puff's, and runs through a crossing that the first one opened.
  expect foremost.map(it => (it.stretch.from, it.stretch.to, it.face))
    == [(0, 3, :top), (3, 6, :underside), (0, 4, :top)]
}
