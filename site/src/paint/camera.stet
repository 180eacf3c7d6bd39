// Where things go in the picture of the sky. It's seen from the carpet's right, and a little above.
import ./pen { Point, mix }

// The picture is always this many units high, and as wide as its canvas allows.
pub const height = 340.0
pub const horizon = 226.0

// The near side of the course. Heights are measured up from here.
pub const ground = 312.0

// The way from the near side of the course to the far side.
pub const depth = Point { x: -46.0, y: -72.0 }

const leg_length = 540.0
const highest_lift = 510.0

// At a `zoom` of 0 the course is squeezed to be seen at a glance, and at 1 it's spread out for
// flying. `distance` is how many stops along it the carpet is.
pub data Camera { width: F64, stops: Int, zoom: F64, distance: F64 }

pub fn y_of(lift: F64) -> F64 { ground - min(lift, highest_lift) * 0.42 }

pub fn Camera.carpet_x(self) -> F64 { mix(190.0, (@width * 0.33).clamp(190.0, 420.0), @zoom) }

pub fn Camera.x_of(self, stop: Int) -> F64 {
  spacing = max((@width - 420.0) / F64(@stops - 2), 100.0)
  at_a_glance = if stop == 0 { 0.0 } else { 210.0 + F64(stop - 1) * spacing }
  @carpet_x() + mix(at_a_glance, (F64(stop) - @distance) * leg_length, @zoom)
}

// How far the ground has slid by.
pub fn Camera.scroll(self) -> F64 { @distance * leg_length + 190.0 - @carpet_x() }
