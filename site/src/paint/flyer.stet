// The carpet in the air: the picture of its cloth, laid over a rippling sheet.
import browser
import math { pi }
import ../rules/thread { Spot }
import ../timeline { Pose }
import ./buildings { roof_lift }
import ./camera { Camera, depth, ground, y_of }
import ./fabric
import ./pen { Pen, Point, glow, mix, point, polygon }

const length = 236.0
const strips = 28

// A carpet that has lost its lift hangs here for a moment, before it flutters down.
const lowest_flight = 130.0

// `origin` is the middle of the near edge. `along` leads from the back to the front, and `across`
// from the right edge to the left.
pub data Sheet { origin: Point, along: Point, across: Point, ripple: F64, clock: F64, floor: F64 }

pub fn sheet(pose: Pose, camera: Camera, clock: F64) -> Sheet {
  is_over_roof = pose.distance == 0.0 or pose.resting > 0.0
  floor = if is_over_roof { y_of(roof_lift) } else { ground }
  settled = max(pose.resting, pose.fallen)
  flutter = (pose.fallen * pi).sin()
  swing = (pose.fallen * pi * 4.0).sin() * flutter
  pitch = (pose.pitch.clamp(-25.0, 25.0) * (1.0 - settled) + swing * 14.0).to_radians()
  roll = (pose.roll.clamp(-25.0, 25.0) * (1.0 - settled) - swing * 8.0).to_radians()

  // Rolling raises the near edge by as much as it lowers the far one.
  lean = roll.sin() * 70.0
  height = mix(y_of(max(pose.lift, lowest_flight)), floor - 1.0, settled)
  Sheet {
    origin: point(camera.carpet_x() - (flutter + swing) * 16.0, height - lean),
    along: point(pitch.cos(), -pitch.sin()) * length,
    across: depth + point(0.0, lean * 2.0),
    ripple: (3.0 + camera.zoom * 2.0) * (1.0 - settled) + flutter * 9.0,
    clock,
    floor,
  }
}

// Where a pixel of the cloth's picture is in the sky.
pub fn Sheet.at(self, pixel: Point) -> Point {
  back = pixel.y / fabric.height
  wave = (back * 9.0 - @clock * 4.5).sin() * @ripple * (0.5 + back)
  @origin + @along * (0.5 - back) + @across * (1.0 - pixel.x / fabric.width) + point(0.0, wave)
}

pub fn Sheet.at_spot(self, spot: Spot) -> Point { @at(fabric.center(spot)) }
pub fn Sheet.middle(self) -> Point { @at(point(fabric.width, fabric.height) * 0.5) }

// `cover` is the part of the carpet's threads that are there, and `lift` sets how much it shines.
pub fn Sheet.paint(self, pen: Pen, cloth: HTMLCanvasElement, cover: F64, lift: F64) {
  (front, back) = (point(@origin.x + 95.0, @floor - 3.0), point(@origin.x - 95.0, @floor - 3.0))
  shadow = "rgb(15 8 35 / {(0.3 * cover).to_fixed(3)})"
  polygon(pen, shadow, [front, back, back + depth * 0.9, front + depth * 0.9])
  glow(pen, "255 205 90", (lift / 1100.0).clamp(0.0, 0.45), @middle(), 160.0)
  pen.image_smoothing_quality = :medium
  for strip in 0..strips { @paint_strip(pen, cloth, strip) }
}

// The ripple only runs lengthwise, so each strip is flat, and one transform puts it in place.
fn Sheet.paint_strip(self, pen: Pen, cloth: HTMLCanvasElement, strip: Int) {
  tall = fabric.height / F64(strips)
  top = F64(strip) * tall
  corner = @at(point(0.0, top))
  right = (@at(point(fabric.width, top)) - corner) / fabric.width
  down = (@at(point(0.0, top + tall)) - corner) / tall

  // The strips overlap a little, so that no seam shows.
  overlap = min(tall + 4.0, fabric.height - top)
  pen.save()
  pen.transform(right.x, right.y, down.x, down.y, corner.x, corner.y)
  pen.draw_image(cloth, 0, top, fabric.width, overlap, 0, 0, fabric.width, overlap)
  pen.restore()
}
