// What comes off a carpet in flight: sparks from the magic, and the threads that it loses.
import browser
import ../rules/cloth { Cloth }
import ../rules/lift
import ../rules/stretch { Stretch }
import ../rules/thread { Spot, Thread, columns, rows }
import ../timeline { Timeline }
import ./dye
import ./flyer { Sheet }
import ./pen { Pen, Point, curve, oval, path, point, scatter }

const seconds_adrift = 3.0
const seconds_snagged = 0.9

// Sparks rise only from crossings where magic shows, so there are fewer as the lift goes.
pub fn sparks(pen: Pen, sheet: Sheet, cloth: Cloth, wind: F64) {
  for i in 0..70 {
    cycle = sheet.clock * 0.7 + scatter(i)
    (round, age) = (cycle.floor().to_int_clamped() % 1000, cycle.floor_mod(1.0))
    spot = Spot {
      column: (scatter(i, round + 1) * F64(columns)).to_int_clamped(0, columns - 1),
      row: (scatter(round + 1, i) * F64(rows)).to_int_clamped(0, rows - 1),
    }

    if not lift.is_lit(cloth, spot) { continue }
    at = sheet.at_spot(spot) + point(-170.0 * wind, -26.0) * age
    size = 1.9 * (1.0 - age)
    oval(pen, "#fff3b8", at.x, at.y, size, size)
  }
}

pub fn paint(pen: Pen, sheet: Sheet, timeline: Timeline, time: F64) {
  for i, step in timeline.flight.log.steps {
    age = time - timeline.times[i]
    match step.event {
      :snagged(stretches) if 0.0 <= age < seconds_snagged => {
        is_from_below = timeline.flight.log.route[step.stop] is :thorns(_, _)
        part = age / seconds_snagged
        tug = point(-10.0, if is_from_below { 34.0 } else { -34.0 }) * (4.0 * part * (1.0 - part))
        for stretch in stretches { paint_loop(pen, sheet, step.cloth, stretch, tug) }
      }
      :unraveled(lost) if 0.0 <= age < seconds_adrift => {
        for thread in lost {
          paint_adrift(pen, sheet, step.cloth, thread, age / seconds_adrift)
        }
      }
      else => continue
    }
  }
}

// A snagged stretch is tugged out into a loop, and falls back.
fn paint_loop(pen: Pen, sheet: Sheet, cloth: Cloth, stretch: Stretch, tug: Point) {
  from = sheet.at_spot(stretch.thread.spot(stretch.from))
  to = sheet.at_spot(stretch.thread.spot(stretch.to - 1))
  curve(pen, dye.of(cloth.yarn(stretch.thread)).sheen, 1.6, from, (from + to) * 0.5 + tug, to)
}

fn paint_adrift(pen: Pen, sheet: Sheet, cloth: Cloth, thread: Thread, age: F64) {
  seed = thread.number()
  blown = point(-200.0 - scatter(seed, 1) * 260.0, scatter(seed, 2) * 230.0 - 120.0) * age
  curl = min(age * 3.0, 1.0) * 13.0
  points = List.filled_by(thread.length(), step => {
    phase = F64(step) * (0.25 + scatter(seed, 3) * 0.25) + age * 14.0 + F64(seed)
    sheet.at_spot(thread.spot(step)) + blown + point(phase.cos(), phase.sin()) * curl
  })

  pen.global_alpha = min(2.5 * (1.0 - age), 1.0)
  path(pen, dye.of(cloth.yarn(thread)).color, 2.2, points)
  pen.global_alpha = 1
}
