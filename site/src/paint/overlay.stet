// What's marked on the flat carpet, over its threads.
import browser
import ../rules/cloth { Cloth }
import ../rules/lift
import ../rules/pattern { Pattern }
import ../rules/stretch { Face }
import ../rules/thread { Spot, Thread, all_spots, columns, rows }
import ./dye
import ./fabric { cell, center }
import ./pen { Pen, Point, box, line, oval }

const alarm = "#ff7d8c"

// A dashed line shows where each lost thread ran, and a dot each crossing that was pulled open.
pub fn damage(pen: Pen, cloth: Cloth) {
  pen.set_line_dash([9, 7])
  for thread in cloth.lost_threads() {
    (from, to) = ends(thread, cell)
    line(pen, alarm, 3.0, from, to)
  }

  pen.set_line_dash(List<F64>())
  for spot in all_spots() {
    if not cloth.is_open(spot) { continue }
    at = center(spot)
    oval(pen, "#1a0f22", at.x, at.y, 6.5, 6.5)
    oval(pen, alarm, at.x, at.y, 4.5, 4.5)
  }
}

pub fn highlight(pen: Pen, threads: [Thread]) {
  for thread in threads {
    (from, to) = ends(thread, cell * 1.4)
    line(pen, "rgb(255 255 255 / 0.38)", cell, from, to)
  }
}

// The shuttle draws the next weft across, over the threads that are down and under those raised.
pub fn shuttle(pen: Pen, cloth: Cloth, face: Face, woven_rows: F64) {
  row = woven_rows.to_int_clamped(0, rows - 1)
  (left, right) = ends(:weft(row), cell * 0.5)
  (from, to) = if row % 2 == 0 { (left, right) } else { (right, left) }
  at = from + (to - from) * (woven_rows - F64(row))
  color = dye.of(cloth.yarn(:weft(row))).color
  line(pen, color, cell * 0.7, from, at)
  oval(pen, "#c98f5a", at.x, at.y, cell * 2.2, cell * 0.7)
  oval(pen, color, at.x, at.y, cell, cell * 0.35)
  for column in 0..columns {
    spot = Spot { column, row }
    if lift.showing(cloth, spot, face) == Thread.weft(row) { continue }
    raised = dye.of(cloth.yarn(:warp(column))).sheen
    line(
      pen,
      raised,
      cell * 0.5,
      center(spot) - Point { y: cell / 2.0 },
      center(spot) + Point { y: cell * 2.5 },
    )
  }
}

pub fn front_label(pen: Pen) {
  pen.font = "600 21px system-ui, sans-serif"
  pen.text_align = :center
  box(pen, "#2c254d", fabric.width / 2.0 - 52.0, 0.0, 104.0, 30.0, radius: 15.0)
  pen.fill_style = "#f3ecdf"
  pen.fill_text("↑ front", fabric.width / 2.0, 22.0)
}

// Outlines the corner of the carpet that the draft shows.
pub fn repeat(pen: Pen, pattern: Pattern) {
  (width, height) = (F64(pattern.warps.size) * cell, F64(pattern.wefts.size) * cell)
  pen.stroke_style = "white"
  pen.line_width = 3
  pen.stroke_rect(fabric.side_margin, fabric.end_margin, width, height)
}

fn ends(thread: Thread, overhang: F64) -> (Point, Point) {
  beyond = if thread is :warp(_) { Point { y: overhang } } else { Point { x: overhang } }
  (center(thread.spot(0)) - beyond, center(thread.spot(thread.length() - 1)) + beyond)
}
