// A few shapes that the canvas lacks.
import browser
import math { tau }

pub type Pen = CanvasRenderingContext2D

pub data Point { x: F64 = 0.0, y: F64 = 0.0 }
pub Point is vector

pub fn box(pen: Pen, color: Str, x: F64, y: F64, width: F64, height: F64, radius: F64 = 0.0) {
  pen.fill_style = color
  pen.begin_path()
  pen.round_rect(x, y, width, height, radius)
  pen.fill()
}

pub fn line(pen: Pen, color: Str, width: F64, from: Point, to: Point) {
  pen.stroke_style = color
  pen.line_width = width
  pen.begin_path()
  pen.move_to(from.x, from.y)
  pen.line_to(to.x, to.y)
  pen.stroke()
}

pub fn curve(pen: Pen, color: Str, width: F64, from: Point, bend: Point, to: Point) {
  pen.stroke_style = color
  pen.line_width = width
  pen.begin_path()
  pen.move_to(from.x, from.y)
  pen.quadratic_curve_to(bend.x, bend.y, to.x, to.y)
  pen.stroke()
}

pub fn oval(pen: Pen, color: Str, x: F64, y: F64, across: F64, down: F64) {
  pen.fill_style = color
  pen.begin_path()
  pen.ellipse(x, y, across, down, 0, 0, tau)
  pen.fill()
}

// A number from 0 to 1 that looks random, but is the same in every frame.
pub fn scatter(seed: Int, salt: Int = 0) -> F64 {
  ((F64(seed) * 12.9898 + F64(salt) * 78.233).sin() * 43758.5453).floor_mod(1.0)
}

pub fn polygon(pen: Pen, color: Str, corners: [Point]) {
  pen.fill_style = color
  pen.begin_path()
  for corner in corners { pen.line_to(corner.x, corner.y) }
  pen.fill()
}

pub fn path(pen: Pen, color: Str, width: F64, points: [Point]) {
  pen.stroke_style = color
  pen.line_width = width
  pen.begin_path()
  for point in points { pen.line_to(point.x, point.y) }
  pen.stroke()
}

// A soft light. `rgb` is its color, as in "255 200 80".
pub fn glow(pen: Pen, rgb: Str, strength: F64, at: Point, radius: F64) {
  light = pen.create_radial_gradient(at.x, at.y, 0, at.x, at.y, radius)
  light.add_color_stop(0, "rgb({rgb} / {strength.to_fixed(3)})")
  light.add_color_stop(1, "rgb({rgb} / 0)")
  pen.fill_style = light
  pen.fill_rect(at.x - radius, at.y - radius, radius * 2.0, radius * 2.0)
}

// An onion dome that stands on the point `base`.
pub fn dome(pen: Pen, color: Str, base: Point, radius: F64) {
  (x, y, r) = (base.x, base.y, radius)
  pen.fill_style = color
  pen.begin_path()
  pen.move_to(x - r * 0.8, y)
  pen.bezier_curve_to(x - r * 1.6, y - r * 1.2, x - r * 0.2, y - r * 1.4, x, y - r * 2.2)
  pen.bezier_curve_to(x + r * 0.2, y - r * 1.4, x + r * 1.6, y - r * 1.2, x + r * 0.8, y)
  pen.fill()
}

pub fn point(x: F64, y: F64) -> Point { Point { x, y } }

pub fn mix(from: F64, to: F64, part: F64) -> F64 { from + (to - from) * part }
