// The whole carpet, laid flat.
import browser
import icons { Icon }
import ../sharing
import ../paint/fabric { Fabric }
import ../rules/stretch
import ../rules/thread { rows }
import ../marks
import ../paint/overlay
import ../rules/damage
import ../trial
import ../workshop
import ./gauges { Gauges }

pub view Carpet() {
  <section class="carpet card" aria-labelledby="carpet-title">
    <header>
      <h2 id="carpet-title">"The carpet"</h2>
      <button class="ghost small" on.click={sharing.copy_link()}>
        <Icon name={icons.link}/>"Share"
      </button>
    </header>
    <div class="table">
      <canvas
        width={fabric.width}
        height={fabric.height}
        role="img"
        aria-label="The carpet from above"
        on.mount={await keep_painted(element)}
      ></canvas>
      <Gauges/>
    </div>
  </section>
}

fn keep_painted(canvas: HTMLCanvasElement) {
  pen = canvas.get_context("2d") else return
  var picture = Fabric()
  loop {
    painted = (copy trial.cloth, trial.woven_rows, copy marks.pointed_at)
    picture.show(trial.cloth, trial.woven_rows.to_int_clamped(0, rows))
    paint(pen, picture)
    await until (trial.cloth, trial.woven_rows, marks.pointed_at) != painted
  }
}

fn paint(pen: CanvasRenderingContext2D, picture: Fabric) {
  pen.clear_rect(0, 0, fabric.width, fabric.height)
  pen.draw_image(picture.image, 0, 0)
  if trial.shuttle_row is not none {
    overlay.shuttle(pen, trial.cloth, trial.woven_rows)
    return
  }

  overlay.damage(pen, trial.cloth)
  overlay.front_label(pen)
  overlay.repeat(pen, workshop.pattern)
  for source in marks.pointed_at {
    overlay.highlight(pen, damage.copies(workshop.pattern, source))
  }
}
