// The things on a course that stand still.
import browser
import ./camera { depth, ground, y_of }
import ./pen { Pen, Point, box, curve, dome, glow, line, point, polygon }

pub const roof_lift = 95.0

// A block that runs right across the course. `x` is the left of its near face.
fn block(pen: Pen, x: F64, width: F64, top: F64, colors: [Str; 3]) {
  [near, side, roof] = colors
  (corner, foot, across) = (point(x, top), point(x, ground), point(width, 0.0))
  polygon(pen, side, [corner, corner + depth, foot + depth, foot])
  polygon(pen, roof, [corner, corner + across, corner + across + depth, corner + depth])
  box(pen, near, x, top, width, ground - top)
}

fn window(pen: Pen, color: Str, x: F64, sill: F64, half: F64, tall: F64) {
  box(pen, color, x - half, sill - tall, half * 2.0, tall)
  dome(pen, color, point(x, sill - tall + 1.0), half * 0.95)
}

// The weaver's house, whose flat roof is centered on `x`.
pub fn workshop(pen: Pen, x: F64) {
  top = y_of(roof_lift)
  turret(pen, point(x - 112.0, top) + depth)
  turret(pen, point(x + 112.0, top) + depth)
  block(pen, x - 130.0, 260.0, top, ["#7d5577", "#583c62", "#a97c8b"])
  box(pen, "#c79a98", x - 132.0, top, 264.0, 4.0)
  for i in -2..=2 {
    window(pen, "#ffcf7a", x + F64(i) * 48.0, ground - 7.0, 7.0, 11.0)
  }
}

fn turret(pen: Pen, base: Point) {
  box(pen, "#7d5577", base.x - 13.0, base.y - 22.0, 26.0, 23.0)
  dome(pen, "#2c9a94", base - point(0.0, 21.0), 15.0)
  window(pen, "#ffcf7a", base.x, base.y - 4.0, 3.5, 7.0)
}

// Its top is at just the height of a carpet that has the lift to clear it.
pub fn wall(pen: Pen, x: F64, lift: Int) {
  top = y_of(F64(lift))
  block(pen, x, 34.0, top, ["#d59a78", "#9c6468", "#f2c79b"])
  var y = top + 22.0
  while y < ground {
    line(pen, "rgb(70 30 60 / 0.2)", 1.0, point(x, y), point(x + 34.0, y))
    line(pen, "rgb(70 30 60 / 0.2)", 1.0, point(x, y), point(x, y) + depth)
    y += 13.0
  }

  corner = point(x, top + 6.0)
  polygon(pen, "#1f6f78", [
    corner,
    corner + depth,
    corner + depth + point(0.0, 6.0),
    corner + point(0.0, 6.0),
  ])
  box(pen, "#2c9a94", x, top + 6.0, 34.0, 6.0)
  window(pen, "#4a2c4e", x + 17.0, ground, 7.0, 17.0)
}

const post_height = 205.0

// The carpet passes between a gate's posts, so one is painted before it and one after.
pub fn gate_far_post(pen: Pen, x: F64) {
  (far, near) = (point(x, ground) + depth * 1.05, point(x, ground + 3.0))
  post(pen, far, "#a89bc4")
  rise = point(0.0, -post_height)
  curve(pen, "#ffcf7a", 1.2, far + rise, (far + near) * 0.5 + rise + point(-6.0, 14.0), near + rise)
}

pub fn gate_near_post(pen: Pen, x: F64) { post(pen, point(x, ground + 3.0), "#eadff0") }

fn post(pen: Pen, foot: Point, color: Str) {
  top = foot - point(0.0, post_height)
  polygon(pen, color, [
    foot - point(7.0, 0.0),
    top - point(3.5, 0.0),
    top + point(3.5, 0.0),
    foot + point(7.0, 0.0),
  ])
  for band in 0..4 {
    box(pen, "#2c9a94", top.x - 7.0, top.y + F64(band) * 56.0, 14.0, 4.0, radius: 2.0)
  }

  glow(pen, "255 207 122", 0.4, top - point(0.0, 8.0), 26.0)
  dome(pen, "#ffcf7a", top, 8.0)
}
