// One frame of the sky: the course, and the carpet on it.
import browser
import ../rules/course { Course }
import ../rules/obstacle { Obstacle }
import ../rules/thread { columns, rows }
import ../story
import ../timeline { Pose }
import ./buildings
import ./camera { Camera, ground, height, y_of }
import ./debris
import ./fabric { Fabric }
import ./flyer { Sheet }
import ./hazards
import ./landscape
import ./pen { Pen, line, point }
import ./pilot
import ./scene { Scene }

// Walls and gates stand where the carpet's front edge is when it gets to their stops.
const nose = 100.0

// An obstacle in its place, and the seconds since the carpet got to it.
data Station { obstacle: Obstacle, x: F64, since: F64 }

pub fn paint(pen: Pen, scene: Scene, width: F64, edit picture: Fabric) {
  (route, pose) = (scene.course.route(), scene.pose())
  camera = Camera { width, stops: route.size, zoom: scene.zoom(), distance: pose.distance }
  sheet = flyer.sheet(pose, camera, scene.clock)
  pen.line_cap = :round
  pen.line_join = :round
  landscape.paint(pen, scene.course, camera, scene.clock)
  stations = List.filled_by(route.size, stop => {
    Station { obstacle: route[stop], x: x_of(camera, stop, route[stop]), since: scene.since(stop) }
  })

  for station in reverse stations { paint_behind(pen, station, sheet) }
  if scene.timeline is none and pose.resting == 0.0 { paint_height_line(pen, camera, pose.lift) }
  picture.show(scene.cloth, :top, scene.woven_rows().to_int_clamped(0, rows))
  paint_carpet(pen, scene, pose, sheet, picture)
  picks_star = scene.picks_star()
  for station in stations {
    paint_in_front(pen, station, sheet, scene.course, picks_star)
    paint_label(pen, station.obstacle, station.x, camera)
  }
}

fn paint_carpet(pen: Pen, scene: Scene, pose: Pose, sheet: Sheet, picture: Fabric) {
  woven = scene.woven_rows() / F64(rows)
  cover = woven * F64(scene.cloth.threads_left()) / F64(columns + rows)
  sheet.paint(pen, picture.image, cover, pose.lift * woven)
  if woven == 1.0 {
    debris.sparks(pen, sheet, scene.cloth, scene.zoom() * (1.0 - max(pose.resting, pose.fallen)))
  }

  pilot.paint(pen, sheet.middle(), sheet.along.y.atan2(sheet.along.x), pose.fallen, scene.clock)
  if scene.timeline is some(timeline) { debris.paint(pen, sheet, timeline, scene.time) }
}

// Shows the height at which the carpet would fly the course, if it kept all of its threads.
fn paint_height_line(pen: Pen, camera: Camera, lift: F64) {
  pen.set_line_dash([2, 8])
  y = y_of(lift)
  line(pen, "#fff3b8", 2.0, point(camera.carpet_x() + 130.0, y), point(camera.width, y))
  pen.set_line_dash(List<F64>())
}

fn x_of(camera: Camera, stop: Int, obstacle: Obstacle) -> F64 {
  camera.x_of(stop) + match obstacle {
    :wall(_) | :gate(_) => nose * camera.zoom
    :home => 70.0 * (1.0 - camera.zoom)
    else => 0.0
  }
}

fn paint_behind(pen: Pen, station: Station, sheet: Sheet) {
  Station { obstacle, x, since } = station
  match obstacle {
    :take_off | :home => buildings.workshop(pen, x)
    :wall(lift) => buildings.wall(pen, x, lift)
    :gate(_) => buildings.gate_far_post(pen, x)
    :thorns(_, patch) => hazards.thorns(pen, sheet, patch, x, since)
    else => return
  }
}

fn paint_in_front(pen: Pen, station: Station, sheet: Sheet, course: Course, picks_star: Bool) {
  Station { obstacle, x, since } = station
  match obstacle {
    :gate(_) => buildings.gate_near_post(pen, x)
    :crows(_, patch) => hazards.crows(pen, sheet, patch, x, since, landscape.is_night(course))
    :gust(_, edge) => hazards.gust(pen, sheet, edge, x, since)
    :star(lift) => hazards.star(pen, sheet, lift, x, since, picks_star)
    else => return
  }
}

fn paint_label(pen: Pen, obstacle: Obstacle, x: F64, camera: Camera) {
  (figure, shift) = match obstacle {
    :crows(reach, _) | :thorns(reach, _) | :gust(reach, _) => (" {reach}+", 0.0)
    :wall(lift) => (" {lift}", 17.0)
    :star(lift) => (" {lift}", 0.0)
    :gate(tilt) => (" {tilt}°", 0.0)
    :take_off => ("", 0.0)
    :home => ("", -100.0 * (1.0 - camera.zoom))
  }

  pen.font = "600 13px system-ui, sans-serif"
  pen.text_align = :center
  label = "{story.name(obstacle)}{figure}"

  // The preview leaves out a label that its edge would cut. In flight they slide in and out.
  is_cut = x + shift + pen.measure_text(label).width / 2.0 > camera.width
  pen.fill_style = "rgb(243 236 223 / {(if is_cut { camera.zoom } else { 1.0 }).to_fixed(3)})"
  pen.fill_text(label, x + shift, (ground + height) / 2.0 + 6.0)
}
