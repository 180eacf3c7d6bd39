// The things on a course that go for the carpet. Each waits at `x` until the carpet is near, and
// `since` is the seconds since the carpet got there, which is negative before that.
import browser
import math { pi, tau }
import ../rules/obstacle { Patch }
import ../rules/stretch { Edge }
import ../rules/thread { columns, rows }
import ../timeline { ease }
import ./camera { depth, ground, y_of }
import ./fabric
import ./flyer { Sheet }
import ./pen { Pen, Point, curve, glow, mix, oval, path, point, polygon, scatter }

// Rises to 1 as the carpet arrives, and falls to 0 after it has been held for a while.
fn attack(since: F64, hold: F64) -> F64 { ease(since, -0.9, -0.05) - ease(since, hold, hold + 0.9) }

// A place in the patch of the carpet that's under attack, which differs with each seed.
fn aim(sheet: Sheet, patch: Patch, seed: Int) -> Point {
  column = mix(F64(patch.left), F64(patch.right), scatter(seed, 1))
  row = mix(F64(patch.front), F64(patch.back), (F64(seed) * 0.618).floor_mod(1.0))
  sheet.at(point(fabric.side_margin, fabric.end_margin) + point(column, row) * fabric.cell)
}

pub fn crows(pen: Pen, sheet: Sheet, patch: Patch, x: F64, since: F64, is_night: Bool) {
  for i in 0..6 {
    turn = sheet.clock * 0.8 + F64(i) * tau / 6.0 + F64(patch.left)
    circling = point(x + turn.cos() * 40.0, 44.0 + F64(i) * 15.0 + turn.sin() * 9.0)
    pecking = aim(sheet, patch, i) - point(-8.0, 9.0 + (sheet.clock * 9.0 + F64(i)).sin() * 4.0)
    dive = attack(since + F64(i) * 0.04, 0.9)
    beat = sheet.clock * 10.0 + F64(i) * 2.0
    crow(pen, circling + (pecking - circling) * dive, dive, beat, is_night)
  }
}

fn crow(pen: Pen, at: Point, dive: F64, beat: F64, is_night: Bool) {
  pen.save()
  pen.translate(at.x, at.y)
  pen.rotate(-0.6 * dive)

  // Only a rim of moonlight sets a black bird off from the night.
  if is_night { silhouette(pen, "#dfe6ff", beat, rim: 3.4) }
  silhouette(pen, "#1b1230", beat)
  polygon(pen, "#e8a54a", [point(-11.0, -3.4), point(-17.5, -1.2), point(-11.0, -0.2)])
  oval(pen, "white", -9.3, -2.8, 0.9, 0.9)
  pen.restore()
}

fn silhouette(pen: Pen, color: Str, beat: F64, rim: F64? = none) {
  oval(pen, color, 0.0, 0.0, 9.0, 4.0)
  widen(pen, color, rim)
  oval(pen, color, -8.5, -2.0, 3.8, 3.4)
  widen(pen, color, rim)
  polygon(pen, color, [point(6.0, -2.0), point(17.0, -3.0), point(16.0, 3.0), point(6.0, 2.0)])
  widen(pen, color, rim)
  for lag in [0.0, 0.6] {
    tip = point(6.0 - lag * 9.0, -3.0 - (beat + lag).sin() * 16.0)
    polygon(pen, color, [
      point(-5.0, -1.0),
      point(tip.x - 9.0, tip.y * 0.65),
      tip + point(6.0, 0.0),
      point(4.0, 0.0),
    ])
    widen(pen, color, rim)
  }
}

// Strokes the shape that has just been filled.
fn widen(pen: Pen, color: Str, rim: F64?) {
  pen.line_width = rim else return
  pen.stroke_style = color
  pen.stroke()
}

// The briars stretch up to whatever flies over them, so no carpet can climb out of their reach.
pub fn thorns(pen: Pen, sheet: Sheet, patch: Patch, x: F64, since: F64) {
  for i in 0..7 {
    root = point(x + scatter(i, 4) * 70.0 - 26.0, ground) + depth * (0.7 - F64(i) * 0.11)
    sway = (sheet.clock * 1.2 + F64(i) * 1.7).sin() * 7.0
    coiled = root + point(scatter(i, 5) * 50.0 - 25.0 + sway, -48.0 - scatter(i, 6) * 45.0)
    reaching = aim(sheet, patch, i) + point(0.0, 4.0)
    briar(pen, root, coiled + (reaching - coiled) * attack(since, 0.4), F64(i) + sheet.clock * 0.8)
  }
}

fn briar(pen: Pen, root: Point, tip: Point, twist: F64) {
  stem = List.filled_by(15, i => {
    part = F64(i) / 14.0
    root + (tip - root) * part + point((part * 8.0 + twist).sin() * (part * pi).sin() * 11.0, 0.0)
  })

  green = "#14302f"
  path(pen, green, 5.0, stem[..9])
  path(pen, green, 3.0, stem[8..])
  for i, at in stem[1..] {
    spike = point(if i % 2 == 0 { 10.0 } else { -10.0 }, -5.0)
    polygon(pen, green, [at - point(0.0, 2.5), at + spike, at + point(0.0, 2.5)])
  }

  oval(pen, "#ff6f91", tip.x, tip.y, 3.6, 3.6)
}

// A gust is a whirlwind until the carpet comes, and then streams along the edge that it frays.
pub fn gust(pen: Pen, sheet: Sheet, edge: Edge, x: F64, since: F64) {
  blowing = attack(since, 1.2)
  for i in 0..11 {
    turn = sheet.clock * 5.0 + F64(i) * 2.1
    center =
      point(x + (F64(i) * 0.5 + sheet.clock * 1.5).sin() * 7.0, ground - 30.0 - F64(i) * 19.0)
    slide = (sheet.clock * 1.6 + scatter(i)).floor_mod(1.0)
    start =
      aim(sheet, strip_along(edge), i) + point(90.0 - slide * 130.0, scatter(i, 2) * 14.0 - 7.0)
    streak = List.filled_by(12, step => {
      (angle, radius) = (turn + F64(step) * 0.38, 7.0 + F64(i) * 3.2)
      whirling = center + point(angle.cos(), angle.sin() * 0.26) * radius
      streaming = start + point(F64(step) * -7.0, (F64(step) * 0.6 + turn).sin() * 3.0)
      whirling + (streaming - whirling) * blowing
    })

    path(pen, "rgb(255 255 255 / 0.72)", 1.8, streak)
  }
}

table strip_along(edge: Edge) -> Patch {
  :left  => Patch { left: 0, right: 1, front: 0, back: rows }
  :right => Patch { left: columns - 1, right: columns, front: 0, back: rows }
  :front => Patch { left: 0, right: columns, front: 0, back: 1 }
}

// A star that's picked goes to ride in front of the pilot, and one that isn't bobs out of the way.
pub fn star(pen: Pen, sheet: Sheet, lift: Int, x: F64, since: F64, is_picked: Bool) {
  dodge = if is_picked { 0.0 } else { attack(since + 0.2, 0.7) * 100.0 }
  hanging = point(x, y_of(F64(lift)) - dodge)
  riding = sheet.middle() + point(38.0, -16.0)
  at = hanging + (riding - hanging) * (if is_picked { ease(since, -0.3, 0.3) } else { 0.0 })
  glow(pen, "255 240 170", 0.75, at, 34.0 + (sheet.clock * 3.0).sin() * 4.0)
  points = List.filled_by(11, i => {
    angle = F64(i) * pi / 5.0 + (sheet.clock * 1.4).sin() * 0.2
    at + point(angle.sin(), -angle.cos()) * (if i % 2 == 0 { 14.0 } else { 6.4 })
  })

  path(pen, "#b8641c", 3.0, points)
  polygon(pen, "#fff3b8", points)
}
