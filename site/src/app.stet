// A page on which to set up a loom, weave a flying carpet, and see how it holds together.
import icons { Icon }
import widgets/shortcuts { Command }
import widgets/tabs
import widgets/toasts
import ./rules/course { Course }
import ./rules/flight
import ./sharing
import ./sound
import ./trial
import ./views/carpet { Carpet }
import ./views/controls
import ./views/courses { CourseTabs }
import ./views/help { Help }
import ./views/log { FlightLog }
import ./views/loom { Loom }
import ./views/stage { Stage }
import ./views/steady
import ./workshop

// No button or key gets round the spool.
claim never uses flight.fly except [Course.attempt]

// A flight that stayed on through a change of course would win its awards on the wrong one.
claim never uses workshop.open except [trial.change_course]

type Shortcut = fly | skip | undo | redo | help

const commands: List<Command<Shortcut>> = [
  Command { id: :fly, label: "Fly, or pause", keys: "f" },
  Command { id: :skip, label: "Skip to the end", keys: "e" },
  Command { id: :undo, label: "Undo", keys: "mod+z" },
  Command { id: :redo, label: "Redo", keys: "mod+shift+z" },
  Command { id: :help, label: "Show these rules", keys: "?" },
]

var listener = shortcuts.Listener()
var shows_help = false

fn run(shortcut: Shortcut) {
  match shortcut {
    :fly => controls.press_main_button()
    :skip => trial.skip()
    :undo => workshop.undo()
    :redo => workshop.redo()
    :help => @shows_help = true
  }
}

view Page() {
  <steady.Main
    class="dark"
    on.mount={sharing.open_link()}
    on.keydown={if @listener.press(event, commands) is some(shortcut) { run(shortcut) }}
  >
    <header class="masthead">
      <h1>"Test Flight for a Carpet"</h1>
      <button class="ghost small" aria-label="How to play" on.click={@shows_help = true}>
        <Icon name={icons.circle_help}/><span class="wide-only">"How to play"</span>
      </button>
      <button
        class="ghost icon small"
        aria-label="Sound"
        aria-pressed={sound.is_on}
        on.click={sound.toggle()}
      >
        <Icon name={if sound.is_on { icons.volume_2 } else { icons.volume_x }}/>
      </button>
      <CourseTabs/>
    </header>
    <tabs.Panel id="courses" class="workshop">
      <Stage/>
      <Loom/>
      <Carpet/>
      <FlightLog/>
    </tabs.Panel>
    if @shows_help {
      <Help on.close={@shows_help = false}><shortcuts.Sheet commands={commands}/></Help>
    }
    <toasts.ToastList/>
  </steady.Main>
}
