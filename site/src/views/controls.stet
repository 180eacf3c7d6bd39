// The buttons that start a flight, and move through it, and the messages that go with them.
import icons { Icon }
import ../rules/thread { columns, rows }
import ../story
import ../trial
import ../workshop
import ./result { ResultCard }

pub view Controls() {
  <div class="controls" class.flown={trial.last_on_course is not none}>
    <button id="fly" class="primary" disabled={not trial.can_fly} on.click={press_main_button()}>
      <Icon name={if trial.is_playing { icons.pause } else { icons.play }}/>
      {main_label()}
    </button>
    if trial.on_screen is some(flown) {
      <div class="replay">
        <input
          type="range"
          aria-label="Time in the flight"
          min="0"
          max={flown.duration()}
          step="0.1"
          value={trial.time}
          on.input={trial.seek(value)}
        />
        <button
          class="ghost"
          aria-label="Skip to the end"
          disabled={trial.is_over}
          on.click={trial.skip()}
        >
          <Icon name={icons.skip_forward}/><span class="wide-only">"Skip to the end"</span>
        </button>
      </div>
    }
    <Messages/>
  </div>
}

// A mend changes which of these shows, and mustn't move the loom below. So they lie one on another,
// and each takes up its room even while it's unseen.
view Messages() {
  <div class="messages">
    <p class="briefing" class.unseen={trial.is_over or not trial.can_fly}>
      {story.briefing(workshop.course)}
    </p>
    <p class="unseen">{over_the_spool(all_magic)}</p>
    if not trial.can_fly {
      <p class="danger" role="alert">{over_the_spool(trial.magic_used)}</p>
    }
    <div role="status">
      // The key has the card drawn afresh as it shows, so that a screen reader announces it.
      if trial.last_on_course is some(flown) {
        <ResultCard key={trial.is_over} flight={flown.flight} is_shown={trial.is_over}/>
      }
    </div>
  </div>
}

// No pattern takes more, so no warning is longer than the one for this.
const all_magic = 2 * columns * rows

fn over_the_spool(used: Int) -> Text {
  "This takes {used} magic yarn, and the spool holds {workshop.course.spool}. "
    + "Change a magic thread to wool."
}

fn main_label() -> Str {
  if trial.on_screen is none { return "Weave and fly" }
  if trial.is_playing { "Pause" } else if trial.is_over { "Fly again" } else { "Resume" }
}

pub fn press_main_button() {
  if trial.on_screen is none or trial.is_over {
    trial.start()
  } else if trial.is_playing {
    trial.pause()
  } else {
    trial.resume()
  }
}
