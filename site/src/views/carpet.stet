// The whole carpet, laid flat.
import browser
import icons { Icon }
import ../inspector
import ../sharing
import ../paint/fabric { Fabric }
import ../rules/lift
import ../rules/stretch
import ../rules/thread { Spot, Thread, rows }
import ../marks
import ../paint/overlay
import ../paint/pen { point }
import ../rules/damage
import ../rules/stops { Inspection }
import ../story
import ../trial
import ../workshop
import ./follower { Follower }
import ./gauges { Gauges }

pub view Carpet() {
  <section class="carpet card" aria-labelledby="carpet-title">
    <header>
      <h2 id="carpet-title">"The carpet"</h2>
      <button class="ghost small" on.click={inspector.turn_over()}>
        <Icon name={icons.arrow_left_right}/>"Turn over"
      </button>
      <button class="ghost small" on.click={sharing.copy_link()}>
        <Icon name={icons.link}/>"Share"
      </button>
    </header>
    <div id="carpet-table" class="table" tabindex="-1">
      if marks.inspection is some(inspection) { <Caption inspection={inspection}/> }
      <FlatCarpet/>
      <Gauges/>
    </div>
    <Follower/>
  </section>
}

view Caption(inspection: Inspection) {
  <div class="inspection">
    <p id="inspection" role="status">
      <strong>"{story.stop_title(inspection.stop, inspection.obstacle)}: "</strong>
      {story.tally(inspection)}
    </p>
    <button class="small" on.click={inspector.show_whole_flight()}>"Whole flight"</button>
  </div>
}

view FlatCarpet() {
  live is_face_up = inspector.face == :top

  <div>
    // The keys choose a thread in the list below.
    <div role="presentation" on.click={follow_clicked(event)}>
      <canvas
        width={fabric.width}
        height={fabric.height}
        role="img"
        aria-label="The carpet from {if @is_face_up { "above" } else { "below" }}"
        on.mount={await keep_painted(element)}
      ></canvas>
    </div>
    <p class="sides">
      <span>
        if @is_face_up { "← left" } else { "← right" }
      </span>
      <strong aria-live="polite">
        if @is_face_up { "Top" } else { "Underside" }
      </strong>
      <span>
        if @is_face_up { "right →" } else { "left →" }
      </span>
    </p>
  </div>
}

// A mended pattern hasn't flown, so it has no damage to show.
live flown_stop = if trial.on_screen is none { none } else { marks.inspection }
live cloth = @flown_stop?.damage.before else trial.cloth
live marked = @flown_stop?.damage else damage.since_woven(trial.cloth)

// Each fringe and margin has just one thread to give. A crossing gives its two in turn.
fn follow_clicked(event: PointerEvent) {
  from_left = if inspector.face == :top { event.x } else { event.width - event.x }
  (column, row) = fabric.place_of(point(from_left, event.y) * (fabric.width / event.width))
  threads: List<Thread> = match (column, row) {
    (some(x), some(y)) => plainest_first(Spot { column: x, row: y })
    (some(x), none) => [:warp(x)]
    (none, some(y)) => [:weft(y)]
    (none, none) => []
  }

  if threads.first_where(it => it != inspector.followed) is some(next) { inspector.follow(next) }
}

// A lost thread's dashed line is drawn over whatever shows there.
fn plainest_first(spot: Spot) -> List<Thread> {
  showing = lift.showing(@cloth, spot, inspector.face)
  [spot.thread(:warp), spot.thread(:weft)].sorted_by(it => (not @marked.frees(it), it != showing))
}

// All that the picture depends on.
live subject = (
  @marked,
  marks.inspection,
  inspector.face,
  inspector.followed,
  trial.woven_rows,
  inspector.pointed_at,
)

fn keep_painted(canvas: HTMLCanvasElement) {
  pen = canvas.get_context("2d") else return
  var picture = Fabric()
  loop {
    painted = copy @subject
    picture.show(@cloth, inspector.face, trial.woven_rows.to_int_clamped(0, rows))
    paint(pen, picture)
    await until @subject != painted
  }
}

fn paint(pen: CanvasRenderingContext2D, picture: Fabric) {
  is_woven = trial.shuttle_row is none
  pen.clear_rect(0, 0, fabric.width, fabric.height)
  pen.save()
  if inspector.face == :underside { pen.transform(-1, 0, 0, 1, fabric.width, 0) }
  pen.draw_image(picture.image, 0, 0)
  if is_woven {
    paint_marks(pen)
  } else {
    overlay.shuttle(pen, @cloth, inspector.face, trial.woven_rows)
  }

  if inspector.followed is some(thread) { overlay.followed(pen, thread) }
  pen.restore()
  if is_woven { overlay.front_label(pen) }
}

fn paint_marks(pen: CanvasRenderingContext2D) {
  if marks.inspection?.obstacle.target(@cloth) is some(patch) { overlay.target(pen, patch) }
  overlay.losses(pen, @marked, @flown_stop?.snags else [])
  if marks.inspection is none { overlay.repeat(pen, workshop.pattern) }
  for source in inspector.pointed_at {
    overlay.highlight(pen, damage.copies(workshop.pattern, source))
  }
}
