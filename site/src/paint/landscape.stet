// The sky and the country behind each course. None of it touches the carpet.
import browser
import ../rules/course { Course }
import ./camera { Camera, ground, height, horizon }
import ./pen { Pen, Point, box, dome, glow, line, oval, point, polygon, scatter }

type Motif = trees | crags | sails | domes

data Theme {
  sky: [Literal; 3],
  far: Literal,
  near: Literal,
  land: [Literal; 2],
  motif: Motif,
  is_night: Bool = false,
}

fn theme(course: Course) -> Theme {
  match course {
    :orchard => Theme {
      sky: ["#3b3f8f", "#c9709a", "#ffc98a"],
      far: "#a8628f",
      near: "#5c4079",
      land: ["#4b4470", "#252348"],
      motif: :trees,
    }
    :thicket => Theme {
      sky: ["#4a1f55", "#c4485a", "#ffab5e"],
      far: "#a34558",
      near: "#66294d",
      land: ["#7a3f4f", "#381c3a"],
      motif: :crags,
    }
    :strait => Theme {
      sky: ["#1c3f66", "#4a90a8", "#cfe8d5"],
      far: "#6fa3ad",
      near: "#2f6280",
      land: ["#2f7f96", "#143556"],
      motif: :sails,
    }
    :bazaar => Theme {
      sky: ["#1f1a55", "#6a3d92", "#f08f7e"],
      far: "#7d4a8c",
      near: "#3d2866",
      land: ["#43306b", "#1f1840"],
      motif: :domes,
    }
    :tour => Theme {
      sky: ["#090b2a", "#1f2a6b", "#5367b0"],
      far: "#36448c",
      near: "#1c2259",
      land: ["#262e68", "#11143a"],
      motif: :domes,
      is_night: true,
    }
  }
}

pub fn is_night(course: Course) -> Bool { theme(course).is_night }

pub fn paint(pen: Pen, course: Course, camera: Camera, clock: F64) {
  look = theme(course)
  wash(pen, look.sky, 0.0, horizon, camera.width)
  paint_stars(pen, camera, clock, if look.is_night { 150 } else { 45 })
  paint_sun(pen, point(camera.width * 0.72, if look.is_night { 64.0 } else { 150.0 }), look)
  for (seed, x) in passing(camera, 0.08, 330.0, clock * 4.0) { paint_cloud(pen, seed, x) }
  paint_ridge(pen, look.far, camera)
  for (seed, x) in passing(camera, 0.3, 46.0, 0.0) { paint_motif(pen, look, seed, x) }
  wash(pen, look.land, horizon, height, camera.width)
  for (seed, x) in passing(camera, 1.0, 23.0, 0.0) {
    y = horizon + 6.0 + scatter(seed, 1) * (ground - horizon)
    line(
      pen,
      "rgb(255 255 255 / 0.08)",
      1.5,
      point(x, y),
      point(x + 10.0 + scatter(seed, 2) * 30.0, y),
    )
  }
}

// Numbers and places the things of one layer that are in view. A slower layer looks further off.
fn passing(camera: Camera, speed: F64, spacing: F64, drift: F64) -> List<(Int, F64)> {
  slid = camera.scroll() * speed + drift
  first = ((slid - 150.0) / spacing).floor().to_int_clamped()
  count = ((camera.width + 300.0) / spacing).to_int_clamped(0, 1000) + 2
  List.filled_by(
    count,
    i => (first + i, (F64(first + i) + scatter(first + i) * 0.8) * spacing - slid),
  )
}

fn wash(pen: Pen, colors: [Literal], top: F64, bottom: F64, width: F64) {
  gradient = pen.create_linear_gradient(0, top, 0, bottom)
  for i, color in colors {
    gradient.add_color_stop(F64(i) / F64(colors.size - 1), color)
  }

  pen.fill_style = gradient
  pen.fill_rect(0, top, width, bottom - top + 1.0)
}

fn paint_stars(pen: Pen, camera: Camera, clock: F64, count: Int) {
  pen.fill_style = "white"
  for i in 0..count {
    low = scatter(i, 2)
    pen.global_alpha = (1.0 - low) * (0.6 + 0.3 * (clock * 1.5 + F64(i)).sin())
    pen.fill_rect(scatter(i, 1) * camera.width, low * F64(count + 30), 1.6, 1.6)
  }

  pen.global_alpha = 1
}

fn paint_sun(pen: Pen, at: Point, look: Theme) {
  glow(pen, "255 236 200", if look.is_night { 0.22 } else { 0.5 }, at, 150.0)
  radius = if look.is_night { 22.0 } else { 32.0 }
  oval(pen, "#fff1d2", at.x, at.y, radius, radius)
}

fn paint_cloud(pen: Pen, seed: Int, x: F64) {
  (y, length) = (30.0 + scatter(seed, 3) * 100.0, 90.0 + scatter(seed, 4) * 60.0)
  box(pen, "rgb(255 235 230 / 0.13)", x, y, length, 11.0, radius: 5.5)
  box(pen, "rgb(255 235 230 / 0.13)", x + length * 0.2, y - 9.0, length * 0.5, 9.0, radius: 4.5)
}

fn paint_ridge(pen: Pen, color: Str, camera: Camera) {
  var outline: List<Point> = [point(camera.width + 12.0, horizon + 1.0), point(0.0, horizon + 1.0)]
  for step in 0..(camera.width / 12.0).to_int_clamped(0, 1000) + 2 {
    along = (F64(step) * 12.0 + camera.scroll() * 0.12) / 100.0
    rise = 44.0
      + 17.0 * (along * 0.9).sin()
      + 11.0 * (along * 2.1 + 1.0).sin()
      + 3.0 * (along * 5.3).sin()
    outline.push(point(F64(step) * 12.0, horizon - rise))
  }

  polygon(pen, color, outline)
}

fn paint_motif(pen: Pen, look: Theme, seed: Int, x: F64) {
  size = 0.55 + scatter(seed, 5) * 0.75
  is_rare = scatter(seed, 6) < 0.3
  pen.save()
  pen.translate(x, horizon + 1.0)
  pen.scale(size, size)
  match look.motif {
    :trees if is_rare => oval(pen, look.near, 0.0, -22.0, 7.0, 30.0)
    :trees => {
      box(pen, look.near, -2.0, -16.0, 4.0, 16.0)
      oval(pen, look.near, 0.0, -25.0, 18.0, 14.0)
      for i in 0..4 {
        oval(pen, "#f5a06b", scatter(seed, i) * 22.0 - 11.0, -32.0 + F64(i) * 4.5, 1.6, 1.6)
      }
    }
    :crags => {
      top = if is_rare { -62.0 } else { -26.0 }
      polygon(pen, look.near, [
        point(-38.0, 0.0),
        point(-16.0, top * 0.4),
        point(-10.0, top),
        point(9.0, top + 4.0),
        point(17.0, top * 0.35),
        point(40.0, 0.0),
      ])
    }
    :sails => if is_rare {
      polygon(pen, look.near, [
        point(-17.0, -6.0), point(19.0, -7.0), point(12.0, 0.0), point(-13.0, 0.0),
      ])
      polygon(pen, "#f3ecdf", [point(-13.0, -8.0), point(10.0, -40.0), point(12.0, -9.0)])
    }
    :domes => paint_building(pen, look.near, seed, is_rare)
  }

  pen.restore()
}

fn paint_building(pen: Pen, color: Str, seed: Int, is_tower: Bool) {
  (half, tall) = if is_tower { (5.0, 58.0) } else { (24.0, 26.0) }
  box(pen, color, -half, -tall, half * 2.0, tall)
  if is_tower or scatter(seed, 7) < 0.6 {
    dome(pen, color, point(0.0, 1.0 - tall), min(half + 2.0, 14.0))
  }

  box(pen, "#ffcf7a", (scatter(seed, 8) - 0.5) * half - 1.5, 8.0 - tall, 3.0, 6.0, radius: 1.5)
}
