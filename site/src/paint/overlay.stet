// What's marked on the flat carpet, over its threads.
import browser
import ../rules/cloth { Cloth }
import ../rules/damage { Damage }
import ../rules/lift
import ../rules/obstacle { Patch }
import ../rules/pattern { Pattern }
import ../rules/stops { Snag }
import ../rules/stretch { Face, Stretch }
import ../rules/thread { Spot, Thread, columns, rows }
import ./dye
import ./fabric { cell, center }
import ./pen { Pen, Point, box, line, oval }

const alarm = "#ff7d8c"
const hazard_color = "#ff9a3c"
const underside_color = "#45d6ff"
const followed_color = "#a6ff4d"
const ink = "#1a0f22"

// A dashed line shows where each lost thread ran, and a dot each crossing that was pulled open.
pub fn losses(pen: Pen, done: Damage, snags: [Snag]) {
  pen.set_line_dash([9, 7])
  for thread in done.lost() {
    (from, to) = ends(thread, cell)
    line(pen, alarm, 3.0, from, to)
  }

  pen.set_line_dash(List<F64>())
  stretches(pen, snags)
  if not snags.is_empty() { cross_ends(pen, done.lost()) }
  for spot in done.opened() {
    at = center(spot)
    oval(pen, ink, at.x, at.y, 6.5, 6.5)
    oval(pen, alarm, at.x, at.y, 4.5, 4.5)
  }
}

// Stretches can hide the whole of a lost thread's dashed line.
fn cross_ends(pen: Pen, lost: [Thread]) {
  for thread in lost {
    (from, to) = ends(thread, cell)
    for end in [from, to] {
      oval(pen, ink, end.x, end.y, 10.0, 10.0)
      for arm in [Point { x: 6.0, y: 6.0 }, Point { x: 6.0, y: -6.0 }] {
        line(pen, alarm, 4.0, end - arm, end + arm)
      }
    }
  }
}

// A stretch on top is a solid white line, and one underneath a dashed blue one. The dashes go on
// last, so that both show where a gust took the same crossings from both faces.
fn stretches(pen: Pen, snags: [Snag]) {
  trace_stretches(pen, snags, ink, 10.0)
  trace_stretches(pen, snags.filter(it => it.face == :top), "white", 6.0)
  pen.set_line_dash([cell * 0.3, cell * 0.2])
  trace_stretches(pen, snags.filter(it => it.face == :underside), underside_color, 6.0)
  pen.set_line_dash(List<F64>())
}

fn trace_stretches(pen: Pen, snags: [Snag], color: Str, width: F64) {
  for snag in snags {
    (from, to) = ends_of_stretch(snag.stretch, cell / 2.0)
    line(pen, color, width, from, to)
  }
}

pub fn highlight(pen: Pen, threads: [Thread]) {
  for thread in threads {
    (from, to) = ends(thread, cell * 1.4)
    line(pen, "rgb(255 255 255 / 0.38)", cell, from, to)
  }
}

// A ring runs round the whole thread, so that its yarn and its marks still show.
pub fn followed(pen: Pen, thread: Thread) {
  (from, to) = ends(thread, cell * 0.7)
  reach = Point { x: cell * 0.6, y: cell * 0.6 }
  (corner, size) = (from - reach, to - from + reach * 2.0)
  box(pen, "{followed_color}38", corner.x, corner.y, size.x, size.y, radius: reach.x)
  trace_outline(pen, followed_color)
}

// Strokes the pen's path, with a dark border that sets it off from any yarn.
fn trace_outline(pen: Pen, color: Str) {
  for (layer, thickness) in [(ink, 10.0), (color, 6.0)] {
    pen.stroke_style = layer
    pen.line_width = thickness
    pen.stroke()
  }
}

// The shuttle draws the next weft across, over the threads that are down and under those raised.
pub fn shuttle(pen: Pen, cloth: Cloth, face: Face, woven_rows: F64) {
  row = woven_rows.to_int_clamped(0, rows - 1)
  (left, right) = ends(:weft(row), cell * 0.5)
  (from, to) = if row % 2 == 0 { (left, right) } else { (right, left) }
  at = from + (to - from) * (woven_rows - F64(row))
  color = dye.of(cloth.yarn(:weft(row))).color
  line(pen, color, cell * 0.7, from, at)
  oval(pen, "#c98f5a", at.x, at.y, cell * 2.2, cell * 0.7)
  oval(pen, color, at.x, at.y, cell, cell * 0.35)
  for column in 0..columns {
    spot = Spot { column, row }
    if lift.showing(cloth, spot, face) == Thread.weft(row) { continue }
    raised = dye.of(cloth.yarn(:warp(column))).sheen
    line(
      pen,
      raised,
      cell * 0.5,
      center(spot) - Point { y: cell / 2.0 },
      center(spot) + Point { y: cell * 2.5 },
    )
  }
}

pub fn front_label(pen: Pen) {
  pen.font = "600 21px system-ui, sans-serif"
  pen.text_align = :center
  box(pen, "#2c254d", fabric.width / 2.0 - 52.0, 0.0, 104.0, 30.0, radius: 15.0)
  pen.fill_style = "#f3ecdf"
  pen.fill_text("↑ front", fabric.width / 2.0, 22.0)
}

// Outlines the corner of the carpet that the draft shows.
pub fn repeat(pen: Pen, pattern: Pattern) {
  (width, height) = (F64(pattern.warps.size) * cell, F64(pattern.wefts.size) * cell)
  pen.stroke_style = "white"
  pen.line_width = 3
  pen.stroke_rect(fabric.side_margin, fabric.end_margin, width, height)
}

// The outline lies just outside the patch, so that it hides none of the marks in it.
pub fn target(pen: Pen, patch: Patch) {
  (x, y) =
    (fabric.side_margin + F64(patch.left) * cell, fabric.end_margin + F64(patch.front) * cell)
  (width, height) = (F64(patch.right - patch.left) * cell, F64(patch.back - patch.front) * cell)
  pen.begin_path()
  pen.rect(x - 4.0, y - 4.0, width + 8.0, height + 8.0)
  trace_outline(pen, hazard_color)
}

fn ends(thread: Thread, overhang: F64) -> (Point, Point) {
  ends_of_stretch(Stretch { thread, from: 0, to: thread.length() }, overhang)
}

fn ends_of_stretch(part: Stretch, overhang: F64) -> (Point, Point) {
  Stretch { thread, from, to } = part
  beyond = if thread is :warp(_) { Point { y: overhang } } else { Point { x: overhang } }
  (center(thread.spot(from)) - beyond, center(thread.spot(to - 1)) + beyond)
}
