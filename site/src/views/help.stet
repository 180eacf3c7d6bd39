// The rules, for whoever asks.
import widgets/dialog
import ../rules/cloth { min_catches }
import ../rules/obstacle { max_tilt, min_lift }

pub view Help(children: view(), on.close) {
  <dialog.Dialog class="help" aria-labelledby="help-title" on.close={on.close()}>
    <h2 id="help-title" tabindex="-1" autofocus>"How to weave a flying carpet"</h2>
    <p>
      <strong>"The loom. "</strong>
      "Each lengthwise thread is tied to one of six frames. For each crosswise row you choose the "
      "frames that rise, and their threads pass over that row. The pattern repeats to fill the carpet."
    </p>
    <p>
      <strong>"Lift. "</strong>
      "Each crossing where magic yarn shows on top gives 1 lift. If more shows toward one side, the "
      "carpet tilts. It comes down with less than {min_lift} lift, or more than {max_tilt}° of tilt."
    </p>
    <Sample
      over={[true, false, true, false, true, false, true, false]}
      caption="Safe, but only half shows: 4 lift, 7 catches."
    />
    <Sample
      over={[false, true, true, true, true, true, true, false]}
      caption="A stretch of 6 that can snag: 6 lift, 2 catches."
    />
    <p>
      <strong>"Snags. "</strong>
      "A thread is caught each time that it goes from over to under, or back. Crows, thorns and gusts "
      "take hold of the long stretches in between, and pull open the crossing at each end. A stretch "
      "can run on from one repeat into the next."
    </p>
    <p>
      <strong>"Unraveling. "</strong>
      "A thread with fewer than {min_catches} catches left along its whole length pulls free. The "
      "threads that crossed it lose a crossing each, so they may follow. Where wool has gone, any magic "
      "that it covered shows through."
    </p>
    <p>
      <strong>"Slide "</strong>
      "changes where the repeat starts, and so which threads lie on the edges and which side hangs "
      "low. “Slide left” and “Slide right” move every lengthwise thread one place along the loom, and "
      "“Slide forward” and “Slide back” move every row. The one at the end goes round to the other end."
    </p>
    <p>
      <strong>"Turn over "</strong>
      "shows the carpet's underside, where thorns bite. Its own left is then on your right."
    </p>
    <p>
      <strong>"Inspect "</strong>
      "is in the log at each stop that did damage. It shows the carpet as it got there, with the "
      "hazard's patch in orange, and only that stop's marks. Stretches that snagged on top are solid "
      "white, and those underneath are dashed blue. “Whole flight” goes back."
    </p>
    <p>
      <strong>"Follow a thread "</strong>
      "to ring it in green, and read where its catches went. Click or tap it on the carpet, or pick it "
      "from the list below that. A mark such as −2 on the loom follows the first of those copies to "
      "go, and the arrow keys reach it from its spool. After a slide, an account says where its thread "
      "flew. “Put down” lets go."
    </p>
    children()
    <footer><button class="primary" on.click={on.close()}>"To the loom"</button></footer>
  </dialog.Dialog>
}

// A magic thread that crosses a few wool ones.
view Sample(over: [Bool], caption: Str) {
  <figure>
    <div aria-hidden="true">
      for i, is_over in over key i { <span class.under={not is_over}></span> }
    </div>
    <figcaption>{caption}</figcaption>
  </figure>
}
