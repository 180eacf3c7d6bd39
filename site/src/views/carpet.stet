// The whole carpet, laid flat.
import browser
import ../paint/fabric { Fabric }
import ../rules/lift
import ../rules/stretch
import ../rules/thread { rows }
import ../workshop

pub view Carpet() {
  live trim = lift.trim(workshop.cloth)

  <section class="carpet card" aria-labelledby="carpet-title">
    <h2 id="carpet-title">"The carpet"</h2>
    <canvas
      width={fabric.width}
      height={fabric.height}
      role="img"
      aria-label="The carpet from above"
      on.mount={await keep_painted(element)}
    ></canvas>
    <dl class="gauges">
      <div><dt>"Lift"</dt><dd id="lift">"{@trim.lift}"</dd></div>
      <div><dt>"Tilt"</dt><dd id="tilt">{describe_tilt(@trim)}</dd></div>
    </dl>
  </section>
}

// Names the side that hangs low, which is the one that needs more magic.
fn describe_tilt(trim: lift.Trim) -> Text {
  if trim.tilt() == 0 { return "Level" }
  low_side = if trim.roll.abs() >= trim.pitch.abs() {
    if trim.roll > 0 { "left" } else { "right" }
  } else {
    if trim.pitch > 0 { "back" } else { "front" }
  }

  "{trim.tilt()}°, {low_side} low"
}

fn keep_painted(canvas: HTMLCanvasElement) {
  pen = canvas.get_context("2d") else return
  var picture = Fabric()
  loop {
    picture.show(workshop.cloth, rows)
    pen.clear_rect(0, 0, fabric.width, fabric.height)
    pen.draw_image(picture.image, 0, 0)
    _ = await Window.next_frame()
  }
}
