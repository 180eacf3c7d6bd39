// One frame of the sky: the course, and the carpet on it.
import browser
import ../rules/course { Course }
import ../rules/obstacle { Obstacle }
import ../story
import ../timeline { Pose }
import ./buildings
import ./camera { Camera, ground, height }
import ./landscape
import ./pen { Pen }

// `clock` is in seconds, and only stirs the scenery.
pub data Scene { course: Course, width: F64, clock: F64, pose: Pose, zoom: F64 = 0.0 }

// Walls and gates stand where the carpet's front edge is when it gets to their stops.
const nose = 100.0

pub fn paint(pen: Pen, scene: Scene) {
  route = scene.course.route()
  camera = Camera {
    width: scene.width,
    stops: route.size,
    zoom: scene.zoom,
    distance: scene.pose.distance,
  }

  pen.line_cap = :round
  pen.line_join = :round
  landscape.paint(pen, scene.course, camera, scene.clock)
  for stop, obstacle in reverse route { paint_behind(pen, obstacle, x_of(camera, stop, obstacle)) }
  for stop, obstacle in route {
    x = x_of(camera, stop, obstacle)
    if obstacle is :gate(_) { buildings.gate_near_post(pen, x) }
    paint_label(pen, obstacle, x)
  }
}

fn x_of(camera: Camera, stop: Int, obstacle: Obstacle) -> F64 {
  camera.x_of(stop) + match obstacle {
    :wall(_) | :gate(_) => nose * camera.zoom
    :home => 70.0 * (1.0 - camera.zoom)
    else => 0.0
  }
}

fn paint_behind(pen: Pen, obstacle: Obstacle, x: F64) {
  match obstacle {
    :take_off | :home => buildings.workshop(pen, x)
    :wall(lift) => buildings.wall(pen, x, lift)
    :gate(_) => buildings.gate_far_post(pen, x)
    else => return
  }
}

fn paint_label(pen: Pen, obstacle: Obstacle, x: F64) {
  (figure, shift) = match obstacle {
    :crows(reach, _) | :thorns(reach, _) | :gust(reach, _) => (" {reach}+", 0.0)
    :wall(lift) => (" {lift}", 17.0)
    :star(lift) => (" {lift}", 0.0)
    :gate(tilt) => (" {tilt}°", 0.0)
    :take_off => ("", 0.0)
    :home => ("", -100.0)
  }

  pen.font = "600 13px system-ui, sans-serif"
  pen.text_align = :center
  pen.fill_style = "#f3ecdf"
  pen.fill_text("{story.name(obstacle)}{figure}", x + shift, (ground + height) / 2.0 + 6.0)
}
