// The buttons that start a flight, and move through it.
import icons { Icon }
import ../story
import ../trial
import ../workshop

pub view Controls() {
  <div class="controls">
    <button id="fly" class="primary" disabled={not trial.can_fly} on.click={press_main_button()}>
      <Icon name={if trial.is_playing { icons.pause } else { icons.play }}/>
      {main_label()}
    </button>
    if trial.is_showing and trial.latest is some(latest) {
      <input
        type="range"
        aria-label="Time in the flight"
        min="0"
        max={latest.duration()}
        step="0.1"
        value={trial.time}
        on.input={trial.seek(value)}
      />
      <button
        class="ghost"
        aria-label="Skip to the end"
        disabled={trial.is_over}
        on.click={trial.skip()}
      >
        <Icon name={icons.skip_forward}/><span class="wide-only">"Skip to the end"</span>
      </button>
    } else if not trial.can_fly {
      <p class="danger" role="alert">
        "This takes {trial.magic_used} magic yarn, and the spool holds {workshop.course.spool}. "
        "Change a magic thread to wool."
      </p>
    } else {
      <p>{story.briefing(workshop.course)}</p>
    }
  </div>
}

fn main_label() -> Str {
  if not trial.is_showing { return "Weave and fly" }
  if trial.is_playing { "Pause" } else if trial.is_over { "Fly again" } else { "Resume" }
}

pub fn press_main_button() {
  if not trial.is_showing or trial.is_over {
    trial.start()
  } else if trial.is_playing {
    trial.pause()
  } else {
    trial.resume()
  }
}
