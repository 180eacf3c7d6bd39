// The test pilot: a cat, who weighs nothing and carries a parasol in case.
import browser
import math { pi }
import ./pen { Pen, Point, curve, line, oval, path, point, polygon }

const fur = "#f6efe2"
const ink = "#2a1838"

// `fallen` goes from 0 to 1 as the carpet comes down, and the cat follows more slowly.
pub fn paint(pen: Pen, seat: Point, lean: F64, fallen: F64, clock: F64) {
  afloat = (fallen * pi).sin()
  pen.save()
  pen.translate(seat.x, seat.y - afloat * 46.0)
  pen.rotate(lean * (1.0 - afloat) + (fallen * 9.0).sin() * 0.2 * afloat)
  if fallen > 0.0 { paint_parasol(pen, min(fallen * 12.0, 1.0)) }
  paint_body(pen, clock)
  paint_head(pen)
  pen.restore()
}

fn paint_body(pen: Pen, clock: F64) {
  tip = point(-20.0 + (clock * 2.0).sin() * 3.0, -20.0)
  curve(pen, ink, 6.5, point(-6.0, -3.0), point(-24.0, -2.0), tip)
  oval(pen, ink, 0.0, -10.0, 11.2, 13.2)
  curve(pen, fur, 4.2, point(-6.0, -3.0), point(-24.0, -2.0), tip)
  oval(pen, fur, 0.0, -10.0, 10.0, 12.0)
  line(pen, "#cdbfb4", 1.0, point(4.5, -8.0), point(4.5, 0.5))
  scarf = List.filled_by(8, i => {
    along = F64(i)
    point(8.0 - along * 4.6, -18.0 - along * 0.9 + (along - clock * 9.0).sin() * along * 0.4)
  })

  path(pen, "#e2404f", 4.2, scarf)
}

fn paint_head(pen: Pen) {
  oval(pen, ink, 4.0, -27.0, 10.7, 9.2)
  for side in [-1.0, 1.0] {
    ear = [point(4.0 + side * 9.0, -29.0), point(4.0 + side * 8.0, -41.0), point(4.0 + side, -34.0)]
    path(pen, ink, 2.2, ear)
    polygon(pen, fur, ear)
  }

  oval(pen, fur, 4.0, -27.0, 9.5, 8.0)
  line(pen, "#7a4a2c", 2.2, point(-5.0, -28.5), point(10.0, -28.5))
  for x in [3.5, 10.5] {
    oval(pen, "#7a4a2c", x, -28.5, 3.9, 3.9)
    oval(pen, "#9fe3ee", x, -28.5, 2.6, 2.6)
    oval(pen, ink, x + 0.6, -28.5, 1.1, 1.6)
  }

  oval(pen, "#e2707f", 7.5, -23.2, 1.4, 1.0)
}

fn paint_parasol(pen: Pen, open: F64) {
  line(pen, ink, 1.6, point(12.0, -10.0), point(17.0, -68.0))
  for i, color in ["#e2404f", fur, "#e2404f", fur, "#e2404f"] {
    (left, right) = (F64(i) * 12.0 - 30.0, F64(i) * 12.0 - 18.0)
    polygon(pen, color, [
      point(17.0, -68.0),
      point(16.0 + left * open, -51.0),
      point(16.0 + right * open, -51.0),
    ])
  }
}
