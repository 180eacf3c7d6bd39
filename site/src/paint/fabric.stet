// One face of a cloth, thread by thread. It's painted off screen, and only when it changes. The
// carpet's left is always at the picture's left, so whoever shows the underside has to mirror it.
import browser
import ../rules/cloth { Cloth }
import ../rules/lift
import ../rules/stretch { Face }
import ../rules/thread { Column, Row, Spot, Thread, all_spots, all_threads, columns, rows }
import ./dye
import ./pen { Pen, Point, box, curve, line, scatter }

// Sizes are in pixels of the picture. Its margins leave room for the fringe.
pub const cell = 20.0
pub const side_margin = cell
pub const end_margin = cell * 3.0
pub const width = F64(columns) * cell + side_margin * 2.0
pub const height = F64(rows) * cell + end_margin * 2.0

const thickness = cell * 0.84

pub type Fabric { pub readonly image: HTMLCanvasElement, painted: (Cloth, Face, Int)? = none }

pub fn Fabric.new() -> Fabric {
  image = document.create_element("canvas")
  image.width = width
  image.height = height
  Fabric { image }
}

// Only the first `woven_rows` wefts are painted, as for a cloth that's still on the loom.
pub fn Fabric.show(edit self, cloth: Cloth, face: Face, woven_rows: Int) {
  if @painted is some(last) and last.0 == cloth and (last.1, last.2) == (face, woven_rows) {
    return
  }

  @painted = (cloth, face, woven_rows)
  pen = @image.get_context("2d") else return
  pen.clear_rect(0, 0, width, height)
  pen.line_cap = :round
  for spot in all_spots() {
    if spot.row < woven_rows and cloth.grips(spot) { paint_shadow(pen, spot) }
  }

  for thread in all_threads() {
    if not cloth.has(thread) { continue }
    match thread {
      :warp(column) => paint_warp(pen, cloth, face, column, woven_rows)
      :weft(row) => if row < woven_rows { paint_runs(pen, cloth, face, thread, columns) }
    }
  }
}

pub fn center(spot: Spot) -> Point {
  Point {
    x: side_margin + (F64(spot.column) + 0.5) * cell,
    y: end_margin + (F64(spot.row) + 0.5) * cell,
  }
}

// The column and the row that a pixel is in. Either is none out in the margin.
pub fn place_of(pixel: Point) -> (Column?, Row?) {
  column = ((pixel.x - side_margin) / cell).floor().to_int_clamped(-1, columns)
  row = ((pixel.y - end_margin) / cell).floor().to_int_clamped(-1, rows)
  (Column.of(column), Row.of(row))
}

// No daylight gets through a crossing that still grips.
fn paint_shadow(pen: Pen, spot: Spot) {
  at = center(spot)
  box(pen, "#1a0f22", at.x - cell / 2.0, at.y - cell / 2.0, cell, cell)
}

fn paint_warp(pen: Pen, cloth: Cloth, face: Face, column: Column, woven_rows: Int) {
  color = dye.of(cloth.yarn(:warp(column))).color
  x = center(Spot { column, row: 0 }).x
  woven_end = Point { x, y: end_margin + F64(woven_rows) * cell }
  paint_tassel(pen, color, Point { x, y: end_margin }, -1.0, column)
  if woven_rows < rows {
    line(pen, color, cell * 0.3, woven_end, Point { x, y: height })
  } else {
    paint_tassel(pen, color, woven_end, 1.0, column + columns)
  }

  paint_runs(pen, cloth, face, :warp(column), woven_rows)
}

fn paint_tassel(pen: Pen, color: Str, root: Point, direction: F64, seed: Int) {
  for strand in -1..=1 {
    reach = direction * cell * (1.9 + scatter(seed, strand) * 0.7)
    tip = root + Point { x: F64(strand) * 5.0 + scatter(seed, 5) * 6.0 - 3.0, y: reach }
    curve(pen, color, 3.5, root, root + Point { y: reach * 0.6 }, tip)
  }
}

// Paints each unbroken run in which the thread shows, among its first `length` crossings.
fn paint_runs(pen: Pen, cloth: Cloth, face: Face, thread: Thread, length: Int) {
  var from = 0
  for to in 0..=length {
    if to < length and lift.showing(cloth, thread.spot(to), face) == thread { continue }
    if from < to {
      paint_run(pen, dye.of(cloth.yarn(thread)), thread.spot(from), thread.spot(to - 1), thread)
    }

    from = to + 1
  }
}

fn paint_run(pen: Pen, look: dye.Dye, first: Spot, last: Spot, thread: Thread) {
  along = if thread is :warp(_) { Point { y: 1.0 } } else { Point { x: 1.0 } }
  (from, to) = (center(first) - along * 2.5, center(last) + along * 2.5)
  glint = Point { x: along.y, y: along.x } * (-4.5)
  line(pen, look.color, thickness, from, to)
  line(pen, look.sheen, 2.5, from + glint, to + glint)
}
