// What there is to paint in one frame.
import ../rules/cloth { Cloth }
import ../rules/course { Course }
import ../rules/flight
import ../rules/lift
import ../rules/obstacle { min_lift }
import ../rules/thread { rows }
import ../timeline { Pose, Timeline, ease, hovering, weaving_ends }

// `clock` only stirs the scenery, and `time` is the time in the flight, if there is one.
pub data Scene {
  course: Course,
  cloth: read Cloth,
  timeline: read Timeline?,
  time: F64,
  clock: F64,
}

// Before a flight, the carpet hovers as high as its lift would take it.
pub fn Scene.pose(self) -> Pose {
  if @timeline is some(flown) { return flown.pose(@time) }
  trim = lift.trim(@cloth)
  Pose { ..hovering(trim), resting: if trim.lift < min_lift { 1.0 } else { 0.0 } }
}

pub fn Scene.zoom(self) -> F64 {
  if @timeline is none { 0.0 } else { ease(@time, weaving_ends - 0.5, weaving_ends + 1.0) }
}

pub fn Scene.woven_rows(self) -> F64 {
  if @timeline is none { F64(rows) } else { timeline.woven_rows(@time) }
}

// The seconds since the carpet got to a stop. One that it never gets to is always far in the
// future.
pub fn Scene.since(self, stop: Size) -> F64 {
  if @timeline is some(flown) and stop <= flown.flight.log.last().stop {
    @time - flown.arrival(stop)
  } else {
    -F64.infinity()
  }
}

pub fn Scene.picks_star(self) -> Bool {
  @timeline is some(flown) and flown.flight.log.steps.any(flight.picks_star)
}
