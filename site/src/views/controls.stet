// The buttons that start a flight, and move through it, and the messages that go with them.
import icons { Icon }
import ../rules/thread { columns, rows }
import ../story
import ../trial
import ../workshop
import ./result { ResultCard }
import ./steady

pub view Controls() {
  <div class="controls">
    <button id="fly" class="primary" disabled={not trial.can_fly} on.click={press_main_button()}>
      <Icon name={if trial.is_playing { icons.pause } else { icons.play }}/>
      {main_label()}
    </button>
    if trial.on_screen is some(flown) {
      <div class="replay">
        <input
          type="range"
          aria-label="Time in the flight"
          min="0"
          max={flown.duration()}
          step="0.1"
          value={trial.time}
          on.input={trial.seek(value)}
        />
        <button
          class="ghost"
          aria-label="Skip to the end"
          disabled={trial.is_over}
          on.click={trial.skip()}
        >
          <Icon name={icons.skip_forward}/><span class="wide-only">"Skip to the end"</span>
        </button>
      </div>
    }
    <Messages/>
  </div>
}

// A mend changes which of these shows, and mustn't move the loom. steady.stet says how to add one.
view Messages() {
  <steady.Pile class="messages" class.has-card={trial.last_on_course is not none}>
    <steady.Message is_shown={trial.can_fly and not trial.is_over}>
      <p class="briefing" class.under-replay={trial.on_screen is not none}>
        {story.briefing(workshop.course)}
      </p>
    </steady.Message>
    <steady.Message is_shown={not trial.can_fly}>
      view longest() { <p>{over_the_spool(all_magic)}</p> }
      <p class="danger" role={if not trial.can_fly { "alert" }}>
        {over_the_spool(trial.magic_used)}
      </p>
    </steady.Message>
    <div role="status">
      // No mend starts or drops a flight, so this `if` can't move the loom under a press.
      if trial.last_on_course is some(flown) {
        <steady.Message is_shown={trial.is_over}>
          <ResultCard flight={flown.flight}/>
        </steady.Message>
      }
    </div>
  </steady.Pile>
}

// No pattern takes more, so no warning is longer than the one for this.
const all_magic = 2 * columns * rows

fn over_the_spool(used: Int) -> Text {
  "This takes {used} magic yarn, and the spool holds {workshop.course.spool}. "
    + "Change a magic thread to wool."
}

fn main_label() -> Str {
  if trial.on_screen is none { return "Weave and fly" }
  if trial.is_playing { "Pause" } else if trial.is_over { "Fly again" } else { "Resume" }
}

pub fn press_main_button() {
  if trial.on_screen is none or trial.is_over {
    trial.start()
  } else if trial.is_playing {
    trial.pause()
  } else {
    trial.resume()
  }
}
