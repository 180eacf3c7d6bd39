// A few shapes that the canvas lacks.
import browser
import math { tau }

pub type Pen = CanvasRenderingContext2D

pub data Point { x: F64 = 0.0, y: F64 = 0.0 }
pub Point is vector

pub fn box(pen: Pen, color: Str, x: F64, y: F64, width: F64, height: F64, radius: F64 = 0.0) {
  pen.fill_style = color
  pen.begin_path()
  pen.round_rect(x, y, width, height, radius)
  pen.fill()
}

pub fn line(pen: Pen, color: Str, width: F64, from: Point, to: Point) {
  pen.stroke_style = color
  pen.line_width = width
  pen.begin_path()
  pen.move_to(from.x, from.y)
  pen.line_to(to.x, to.y)
  pen.stroke()
}

pub fn curve(pen: Pen, color: Str, width: F64, from: Point, bend: Point, to: Point) {
  pen.stroke_style = color
  pen.line_width = width
  pen.begin_path()
  pen.move_to(from.x, from.y)
  pen.quadratic_curve_to(bend.x, bend.y, to.x, to.y)
  pen.stroke()
}

pub fn oval(pen: Pen, color: Str, x: F64, y: F64, across: F64, down: F64) {
  pen.fill_style = color
  pen.begin_path()
  pen.ellipse(x, y, across, down, 0, 0, tau)
  pen.fill()
}

// A number from 0 to 1 that looks random, but is the same in every frame.
pub fn scatter(seed: Int, salt: Int = 0) -> F64 {
  ((F64(seed) * 12.9898 + F64(salt) * 78.233).sin() * 43758.5453).floor_mod(1.0)
}
