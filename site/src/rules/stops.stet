// A flight's damage, divided among its stops.
import ./cloth { Cloth }
import ./damage { Damage, Source, is_copy_of, is_woven_from }
import ./logbook { Logbook, nothing_mends }
import ./obstacle { Obstacle }
import ./pattern { Pattern, Way }
import ./stretch { Face, Stretch, is_whole }
import ./thread { Spot, Thread }

// The last step before the carpet got to a stop.
fn step_before(log: Logbook, stop: Int) -> Size {
  claim result < log.steps.size
  claim every i in 1..log.steps.size { (i <= result) == (log.steps[i].stop < stop) }

  // The stops come in order, so this step divides the log in two.
  proof nothing_mends(log, log.steps.size - 1)
  log.steps.find_last_where(step => step.stop < stop) else 0
}

pub fn damage_at(log: Logbook, stop: Size) -> Damage {
  // Whatever a step did is put down to that step's stop, and to no other.
  claim every i in 1..log.steps.size {
    every thread: Thread {
      if log.steps[i - 1].cloth.has(thread) and not log.steps[i].cloth.has(thread) {
        result.frees(thread) == (log.steps[i].stop == stop)
      }
    }
  }

  claim every i in 1..log.steps.size {
    every spot: Spot {
      if log.steps[i].cloth.is_open(spot) and not log.steps[i - 1].cloth.is_open(spot) {
        result.opens(spot) == (log.steps[i].stop == stop)
      }
    }
  }

  proof nothing_mends(log, log.steps.size - 1)
  Damage {
    before: log.steps[step_before(log, stop)].cloth,
    after: log.steps[step_before(log, stop + 1)].cloth,
  }
}

// A stretch that was taken, and the face that it lay on.
pub data Snag { stretch: Stretch, face: Face }

// A gust takes both faces, and each puff finds the cloth as the one before left it.
fn snags_at(log: Logbook, stop: Size) -> List<Snag> {
  claim every snag: Snag {
    result.has(snag) == (any i in 1..log.steps.size { is_taken(log, i, stop, snag) })
  }

  var found = List<Snag>()
  for i in 1..log.steps.size {
    invariant every snag: Snag {
      found.has(snag) == (any j in 1..i { is_taken(log, j, stop, snag) })
    }

    if log.steps[i].stop == stop and log.steps[i].event is :snagged(stretches) {
      found.extend(with_faces(log.steps[i - 1].cloth, stretches))
    }
  }

  found
}

spec fn is_taken(log: Logbook, step: Int, stop: Size, snag: Snag) -> Bool {
  require 1 <= step < log.steps.size

  log.steps[step].stop == stop
    and log.steps[step].event is :snagged(stretches)
    and stretches.has(snag.stretch)
    and (snag.face == :top) == is_whole(log.steps[step - 1].cloth, :top, snag.stretch)
}

fn with_faces(cloth: Cloth, stretches: [Stretch]) -> List<Snag> {
  claim every snag: Snag {
    result.has(snag)
      == (stretches.has(snag.stretch)
        and (snag.face == :top) == is_whole(cloth, :top, snag.stretch))
  }

  stretches.map(it => {
    is_on_top = stretch.along(cloth, it.thread, :top).has(it)
    Snag { stretch: it, face: if is_on_top { :top } else { :underside } }
  })
}

// A crossing of the repeat that a snagged stretch ran through, and how.
pub data Cover { column: Size, row: Size, way: Way, face: Face }

pub fn fold_onto_repeat(pattern: Pattern, snags: [Snag]) -> Set<Cover> {
  claim every cover: Cover {
    result.has(cover) == snags.any(snag => {
      snag.face == cover.face
        and snag.stretch.thread.way() == cover.way
        and (any spot: Spot {
          snag.stretch.passes(spot) and is_copy_of(pattern, spot, cover.column, cover.row)
        })
    })
  }

  Set.of(snags.flat_map(snag => snag.stretch.spots().map(spot => Cover {
    column: spot.column % pattern.warps.size,
    row: spot.row % pattern.wefts.size,
    way: snag.stretch.thread.way(),
    face: snag.face,
  })))
}

pub data Inspection { stop: Size, obstacle: Obstacle, damage: Damage, snags: List<Snag> }

pub fn inspect(log: Logbook, stop: Size) -> Inspection {
  require stop < log.route.size

  Inspection {
    stop,
    obstacle: log.route[stop],
    damage: damage_at(log, stop),
    snags: snags_at(log, stop),
  }
}

// The first copy to go of those that some damage freed, and the leftmost or frontmost in a tie.
pub fn first_to_go(log: Logbook, done: Damage, of: Source) -> Thread? {
  claim (result is none) == (every thread: Thread {
    not is_marked(log, done, of, thread) or log.steps.all(step => step.cloth.has(thread))
  })

  claim if result is some(first) {
    is_marked(log, done, of, first)
      and (every other: Thread {
        not is_marked(log, done, of, other)
          or (not outlasts(log, first, other)
            and (first.index() <= other.index() or outlasts(log, other, first)))
      })
  }

  proof nothing_mends(log, log.steps.size - 1)
  lost = damage.copies(log.pattern(), of).filter(thread => done.frees(thread))
  step = try log.steps.first_where(it => lost.any(thread => not it.cloth.has(thread)))
  lost.filter(thread => not step.cloth.has(thread)).min_by(thread => thread.index())
}

spec fn is_marked(log: Logbook, done: Damage, of: Source, thread: Thread) -> Bool {
  done.frees(thread) and is_woven_from(log.pattern(), thread, of)
}

spec fn outlasts(log: Logbook, thread: Thread, other: Thread) -> Bool {
  log.steps.any(step => step.cloth.has(thread) and not step.cloth.has(other))
}

// Whether the carpet has passed the stop or fallen there, by the step `seen`.
pub fn is_finished(log: Logbook, stop: Size, seen: Size) -> Bool {
  require seen < log.steps.size

  log.steps[..seen + 1].any(step => step.stop == stop and step.event is :passed(_) | :fell(_, _))
}

pub proof fn each_loss_has_one_stop(log: Logbook, thread: Thread) {
  claim (any stop: Size { damage_at(log, stop).frees(thread) }) == not log.last().cloth.has(thread)
  claim every a: Size {
    every b: Size {
      if damage_at(log, a).frees(thread) and damage_at(log, b).frees(thread) { a == b }
    }
  }

  nothing_mends(log, log.steps.size - 1)
  stops_are_in_order(log)
  some_stop_frees(log, thread, log.last().stop + 1)
}

pub proof fn each_opening_has_one_stop(log: Logbook, spot: Spot) {
  claim (any stop: Size { damage_at(log, stop).opens(spot) }) == log.last().cloth.is_open(spot)
  claim every a: Size {
    every b: Size {
      if damage_at(log, a).opens(spot) and damage_at(log, b).opens(spot) { a == b }
    }
  }

  nothing_mends(log, log.steps.size - 1)
  stops_are_in_order(log)
  some_stop_opens(log, spot, log.last().stop + 1)
}

proof fn stops_are_in_order(log: Logbook) {
  claim every a: Int {
    every b: Int { a > b or step_before(log, a) <= step_before(log, b) }
  }

  claim step_before(log, log.last().stop + 1) == log.steps.size - 1
}

proof fn some_stop_frees(log: Logbook, thread: Thread, end: Size) {
  claim log.steps[step_before(log, end)].cloth.has(thread)
    or (any stop: Size { damage_at(log, stop).frees(thread) })

  // Every thread is there at first, since every crossing grips.
  prove log.steps[0].cloth.grips(thread.spot(0))

  if end > 0 { some_stop_frees(log, thread, end - 1) }
}

proof fn some_stop_opens(log: Logbook, spot: Spot, end: Size) {
  claim not log.steps[step_before(log, end)].cloth.is_open(spot)
    or (any stop: Size { damage_at(log, stop).opens(spot) })

  if end > 0 { some_stop_opens(log, spot, end - 1) }
}
