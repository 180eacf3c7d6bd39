// The sky over the course, with the controls beneath it.
import browser
import ../paint/camera
import ../paint/fabric { Fabric }
import ../paint/scene { Scene }
import ../paint/sky
import ../trial
import ../workshop
import ./controls { Controls }

pub view Stage() {
  <section class="stage" aria-label="The flight">
    <canvas
      id="sky"
      role="img"
      aria-label="The sky over {workshop.course.title}"
      on.mount={await keep_painted(element)}
    ></canvas>
    <Controls/>
  </section>
}

fn keep_painted(canvas: HTMLCanvasElement) {
  pen = canvas.get_context("2d", alpha: false) else return
  var picture = Fabric()
  loop {
    now = await Window.next_frame()
    fit_to_screen(canvas)
    scale = F64(canvas.height) / camera.height
    pen.set_transform(scale, 0, 0, scale, 0, 0)
    clock = if Window.matches_media("(prefers-reduced-motion)") { 0.0 } else { now / 1000.0 }
    scene = Scene {
      course: workshop.course,
      cloth: trial.cloth,
      timeline: trial.on_screen,
      time: trial.time,
      clock,
    }

    sky.paint(pen, scene, F64(canvas.width) / scale, edit picture)
  }
}

// Gives the canvas a pixel for each of the screen's, up to a density that's quick to paint.
fn fit_to_screen(canvas: HTMLCanvasElement) {
  density = min(window.device_pixel_ratio, 2.0)
  width = (F64(canvas.client_width) * density).to_int_clamped(1, 8000)
  height = (F64(canvas.client_height) * density).to_int_clamped(1, 8000)
  if canvas.width != width { canvas.width = width }
  if canvas.height != height { canvas.height = height }
}
