// What can be measured of the carpet, on the bench or in the air.
import ../rules/cloth { Cloth }
import ../rules/lift
import ../rules/stretch { Edge, longest, on_edge, on_face }
import ../trial
import ../workshop

pub view Gauges() {
  live trim = lift.trim(trial.cloth)

  <div class="gauges">
    <dl>
      <div><dt>"Lift"</dt><dd id="lift" class="large">"{@trim.lift}"</dd></div>
      <div><dt>"Tilt"</dt><dd id="tilt">{describe_tilt(@trim)}</dd></div>
      <div>
        <dt>"Magic yarn used"</dt>
        <dd id="spool" class.danger={not trial.can_fly}>
          "{trial.magic_used} of {workshop.course.spool}"
        </dd>
      </div>
      <div><dt>"Threads lost"</dt><dd id="lost">"{trial.cloth.lost_threads().size}"</dd></div>
    </dl>
    <div>
      <h3>"Longest uncaught stretch"</h3>
      <dl id="stretches">
        <div><dt>"On top"</dt><dd>"{longest(on_face(trial.cloth, :top))}"</dd></div>
        <div><dt>"Underneath"</dt><dd>"{longest(on_face(trial.cloth, :underside))}"</dd></div>
        for edge in Edge.all {
          <div><dt>{edge_label(edge)}</dt><dd>"{longest(on_edge(trial.cloth, edge))}"</dd></div>
        }
      </dl>
    </div>
  </div>
}

table edge_label(edge: Edge) -> Str {
  :left  => "Left edge"
  :right => "Right edge"
  :front => "Front edge"
}

// Names the side that hangs low, which is the one that needs more magic.
fn describe_tilt(trim: lift.Trim) -> Text {
  if trim.tilt() == 0 { return "Level" }
  low_side = if trim.roll.abs() >= trim.pitch.abs() {
    if trim.roll > 0 { "left" } else { "right" }
  } else {
    if trim.pitch > 0 { "back" } else { "front" }
  }

  "{trim.tilt()}°, {low_side} low"
}
