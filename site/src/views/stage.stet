// The sky over the course, with the controls beneath it.
import browser
import ../paint/camera
import ../paint/sky { Scene }
import ../rules/lift
import ../timeline { ease, hovering, weaving_ends }
import ../trial
import ../workshop
import ./controls { Controls }

pub view Stage() {
  <section class="stage" aria-label="The flight">
    <canvas
      role="img"
      aria-label="The sky over {workshop.course.title}"
      on.mount={await keep_painted(element)}
    ></canvas>
    <Controls/>
  </section>
}

live resting_pose = hovering(lift.trim(workshop.cloth))

fn keep_painted(canvas: HTMLCanvasElement) {
  pen = canvas.get_context("2d", alpha: false) else return
  loop {
    now = await Window.next_frame()
    fit_to_screen(canvas)
    scale = F64(canvas.height) / camera.height
    pen.set_transform(scale, 0, 0, scale, 0, 0)
    clock = if Window.matches_media("(prefers-reduced-motion)") { 0.0 } else { now / 1000.0 }
    sky.paint(pen, scene(F64(canvas.width) / scale, clock))
  }
}

// Gives the canvas a pixel for each of the screen's, up to a density that's quick to paint.
fn fit_to_screen(canvas: HTMLCanvasElement) {
  density = min(window.device_pixel_ratio, 2.0)
  width = (F64(canvas.client_width) * density).to_int_clamped(1, 8000)
  height = (F64(canvas.client_height) * density).to_int_clamped(1, 8000)
  if canvas.width != width { canvas.width = width }
  if canvas.height != height { canvas.height = height }
}

fn scene(width: F64, clock: F64) -> Scene {
  if trial.is_showing and trial.latest is some(latest) {
    zoom = ease(trial.time, weaving_ends - 0.5, weaving_ends + 1.0)
    return Scene { course: workshop.course, width, clock, pose: latest.pose(trial.time), zoom }
  }

  Scene { course: workshop.course, width, clock, pose: @resting_pose }
}
