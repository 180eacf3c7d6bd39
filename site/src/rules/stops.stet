// A flight's damage, divided among its stops.
import ./damage { Damage }
import ./logbook { Logbook }
import ./obstacle { Obstacle }
import ./thread { Spot, Thread }

// The last step before the carpet got to a stop.
fn step_before(log: Logbook, stop: Int) -> Size {
  log.steps.find_last_where(step => step.stop < stop) else 0
}

pub fn damage_at(log: Logbook, stop: Size) -> Damage {
  Damage {
    before: log.steps[step_before(log, stop)].cloth,
    after: log.steps[step_before(log, stop + 1)].cloth,
  }
}

pub data Inspection { stop: Size, obstacle: Obstacle, damage: Damage }

pub fn inspect(log: Logbook, stop: Size) -> Inspection {
  require stop < log.route.size

  Inspection { stop, obstacle: log.route[stop], damage: damage_at(log, stop) }
}

// Whether the carpet has passed the stop or fallen there, by the step `seen`.
pub fn is_finished(log: Logbook, stop: Size, seen: Size) -> Bool {
  require seen < log.steps.size

  log.steps[..seen + 1].any(step => step.stop == stop and step.event is :passed(_) | :fell(_, _))
}

pub proof fn each_loss_has_one_stop(log: Logbook, thread: Thread) {
  claim (any stop: Size { damage_at(log, stop).frees(thread) }) == not log.last().cloth.has(thread)
  claim every a: Size {
    every b: Size {
      if damage_at(log, a).frees(thread) and damage_at(log, b).frees(thread) { a == b }
    }
  }
}

pub proof fn each_opening_has_one_stop(log: Logbook, spot: Spot) {
  claim (any stop: Size { damage_at(log, stop).opens(spot) }) == log.last().cloth.is_open(spot)
  claim every a: Size {
    every b: Size {
      if damage_at(log, a).opens(spot) and damage_at(log, b).opens(spot) { a == b }
    }
  }
}
