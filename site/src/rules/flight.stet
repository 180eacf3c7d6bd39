// A whole flight. Nobody steers and nothing is random, so it's worked out before it's shown.
import ./cloth { Cloth }
import ./lift
import ./logbook { Logbook, Step }
import ./obstacle { Fall, Obstacle }
import ./pattern { Pattern }
import ./thread { Spot, Thread }

pub type Flight { pub readonly log: Logbook }
  // It goes on until the carpet falls, or there's nothing left to pass.
  claim match @log.last().event {
    :fell(_, _) => true
    :passed(_) => @log.last().stop == @log.route.size - 1
    :woven => @log.route.is_empty()
    else => false
  }

pub fn fly(pattern: Pattern, route: [Obstacle]) -> Flight {
  claim terminates
  claim result.log.route == route and result.log.pattern() == pattern

  // A carpet that comes home has skipped nothing.
  claim if result.is_home() {
    every stop in 0..route.size {
      result.log.steps.any(step => is_pass(step, stop, route[stop]))
    }
  }

  var log = Logbook(pattern, route)
  for stop in 0..route.size {
    if not log.meet(stop) { break }
  }

  Flight { log }
}

spec fn is_pass(step: Step, stop: Int, obstacle: Obstacle) -> Bool {
  step.stop == stop and step.event == :passed(obstacle)
}

pub fn Flight.woven(self) -> read Cloth {
  claim every spot: Spot { result.grips(spot) }

  @log.steps[0].cloth
}

pub fn Flight.remains(self) -> read Cloth {
  claim result == @log.steps[@log.steps.size - 1].cloth

  @log.last().cloth
}

pub fn Flight.fall(self) -> Fall? {
  claim every fall: Fall {
    (result == fall) == @log.steps.any(step => step.event is :fell(_, why) and why == fall)
  }

  if @log.last().event is :fell(_, fall) { fall } else { none }
}

pub fn Flight.is_home(self) -> Bool {
  claim result == not @log.steps.any(step => step.event is :fell(_, _))

  @fall() is none
}

// Whether the carpet passes a star at this step, and is high enough to pick it.
pub fn picks_star(step: Step) -> Bool {
  step.event is :passed(:star(height)) and lift.trim(step.cloth).lift >= height
}

spec fn reaches_star(route: [Obstacle], step: Step) -> Bool {
  step.event is :passed(_)
    and route.get(step.stop) is some(:star(height))
    and lift.trim(step.cloth).lift >= height
}

pub table Award | label: Str {
  home          | "Come home"
  whole         | "Lose no thread"
  star          | "Bring back the star"
}

// A carpet that doesn't come home wins nothing.
pub fn Flight.awards(self) -> List<Award> {
  claim result.has(:home) == @is_home() and (@is_home() or result.is_empty())
  claim result.has(:whole) == (@is_home() and (every thread: Thread { @remains().has(thread) }))
  claim result.has(:star) == (@is_home() and @log.steps.any(step => reaches_star(@log.route, step)))

  // The page counts them, so none may be there twice.
  claim result.size == Award.all.count(award => result.has(award))

  if not @is_home() { return [] }
  Award.all.filter(award => match award {
    :home => true
    :whole => @remains().lost_threads().is_empty()
    :star => @log.steps.any(picks_star)
  })
}

// Whatever else the rules say, wool alone never comes home, and so wins nothing.
pub proof fn wool_never_flies(flight: Flight) {
  require not flight.log.route.is_empty()
  require every thread: Thread { flight.woven().yarn(thread) != :magic }
  claim not flight.is_home()

  lift.no_lift_without_magic(flight.remains())
}
