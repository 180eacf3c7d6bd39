// When each step of a flight is shown, and where the carpet is in between. Everything is a function
// of the time in seconds, so a flight can be paused and rewound.
import ./rules/flight { Flight }
import ./rules/lift { Trim }
import ./rules/obstacle { Fall }
import ./rules/thread { rows }

pub const weaving_starts = 0.5
pub const weaving_ends = 3.5
const airborne_at = 4.5
const seconds_a_leg = 2.4
const seconds_a_step = 0.4

// The steps at one obstacle are squeezed into this, so that they're over before the next.
const longest_stop = 1.3
const seconds_to_fall = 3.2
const seconds_to_land = 1.2

pub type Timeline {
  pub readonly flight: Flight,
  pub readonly times: List<F64>,
  pub readonly trims: List<Trim>,
  departure: F64,
}

pub fn Timeline.new(take flight: Flight) -> Timeline {
  var times: List<F64> = [0.0], departure = airborne_at
  for stop in 0..=flight.log.last().stop {
    count = flight.log.steps.count(step => step.stop == stop and step.event != :woven)
    gap = min(seconds_a_step, longest_stop / F64(max(count - 1, 1)))
    arrival = departure + F64(stop) * seconds_a_leg
    for i in 0..count { times.push(arrival + F64(i) * gap) }
    if stop == 0 { departure = times[times.size - 1] }
  }

  trims = flight.log.steps.map(step => lift.trim(step.cloth))
  Timeline { flight, times, trims, departure }
}

pub fn Timeline.last_step_time(self) -> F64 { @times[@times.size - 1] }

// It's a whole number of tenths, which is the step of the slider.
pub fn Timeline.duration(self) -> F64 {
  ending = if @flight.is_home() { seconds_to_land } else { seconds_to_fall }
  (@last_step_time() + ending).round_to(1)
}

pub fn Timeline.step_at(self, time: F64) -> Size { @times.find_last_where(at => at <= time) else 0 }

// When the carpet reaches an obstacle, or would have.
pub fn Timeline.arrival(self, stop: Size) -> F64 {
  if stop == 0 { airborne_at } else { @departure + F64(stop) * seconds_a_leg }
}

// A fraction of a row says how far the shuttle has got.
pub fn woven_rows(time: F64) -> F64 {
  F64(rows) * ((time - weaving_starts) / (weaving_ends - weaving_starts)).clamp(0.0, 1.0)
}

// Goes smoothly from 0 to 1 as `x` goes from `from` to `to`.
pub fn ease(x: F64, from: F64, to: F64) -> F64 {
  part = ((x - from) / (to - from)).clamp(0.0, 1.0)
  part * part * (3.0 - 2.0 * part)
}

// `distance` is in stops along the course. `resting` is how far the carpet has settled onto the
// roof, and `fallen` how far it has dropped to the ground, each from 0 to 1.
pub data Pose {
  lift: F64,
  roll: F64,
  pitch: F64,
  distance: F64 = 0.0,
  resting: F64 = 0.0,
  fallen: F64 = 0.0,
}

pub fn hovering(trim: Trim) -> Pose {
  Pose { lift: F64(trim.lift), roll: F64(trim.roll), pitch: F64(trim.pitch) }
}

pub fn Timeline.pose(self, time: F64) -> Pose {
  var pose = hovering(@trims[0])
  for i in 1..@times.size {
    felt = ease(time, @times[i], @times[i] + 0.7)
    (before, after) = (@trims[i - 1], @trims[i])
    pose.lift += F64(after.lift - before.lift) * felt
    pose.roll += F64(after.roll - before.roll) * felt
    pose.pitch += F64(after.pitch - before.pitch) * felt
  }

  pose.distance = @distance(time)
  pose.resting = ease(time, 0.0, weaving_starts) - ease(time, weaving_ends, airborne_at)
  ending = ease(time, @last_step_time(), @duration())
  if @flight.is_home() { pose.resting += ending } else { pose.fallen = ending }
  pose
}

fn Timeline.distance(self, time: F64) -> F64 {
  last_stop = F64(@flight.log.route.size - 1)
  legs = ((min(time, @last_step_time()) - @departure) / seconds_a_leg).clamp(0.0, last_stop)
  flown = if legs > last_stop - 1.0 {
    last_stop - speeding_up(last_stop - legs)
  } else {
    speeding_up(legs)
  }

  fall = @flight.fall() else return flown
  if @flight.log.last().stop == 0 { return flown }
  flown + drift(fall) * (1.0 - (-1.5 * max(time - @last_step_time(), 0.0)).exp())
}

// Starts from rest, and is at full speed after one leg.
fn speeding_up(legs: F64) -> F64 {
  if legs < 1.0 { legs * legs * (2.0 - legs) } else { legs }
}

// A falling carpet glides on, unless it has bounced off something.
table drift(fall: Fall) -> F64 {
  :sank or :overturned       => 0.15
  :hit_wall or :clipped_gate => -0.1
}
