// The course, stop by stop, which fills in as the carpet flies it.
import icons { Icon }
import ../inspector
import ../marks
import ../rules/logbook { Step }
import ../rules/obstacle { Obstacle }
import ../story
import ../trial
import ../workshop

pub view FlightLog() {
  <section class="log card" aria-labelledby="log-title">
    <header>
      <h2 id="log-title">"The course"</h2>
      if trial.has_notes and trial.on_screen is none {
        <small>"Notes from the last flight"</small>
      }
    </header>
    <ol aria-live="polite">
      for stop, obstacle in workshop.course.route() key stop {
        <Stop stop={stop} obstacle={obstacle}/>
      }
    </ol>
  </section>
}

// On a small screen the log is a long way below the sky.
fn watch(stop: Size) {
  trial.watch(stop)
  Window.scroll_into_view("sky")
}

view Stop(stop: Size, obstacle: Obstacle) {
  live notes = story.notes(trial.steps_seen_at(stop))

  <li class={@notes.last()?.tone.name}>
    <span class="stop-number">"{stop + 1}"</span>
    <button
      class="plain icon watch"
      aria-label="Watch stop {stop + 1}: {story.name(obstacle)}"
      disabled={not trial.can_watch(stop)}
      on.click={watch(stop)}
    >
      <StopIcon obstacle={obstacle}/>
    </button>
    <div>
      <p class="demand"><strong>{story.name(obstacle)}</strong>" {story.demand(obstacle)}"</p>
      for i, note in @notes key i { <p class="note {note.tone.name}">{note.text}</p> }
      if marks.can_inspect(stop) { <InspectButton stop={stop} obstacle={obstacle}/> }
    </div>
  </li>
}

view InspectButton(stop: Size, obstacle: Obstacle) {
  live is_chosen = inspector.chosen_stop == stop

  fn inspect() {
    inspector.inspect(stop, obstacle)
    Window.scroll_into_view("carpet-table")
  }

  <button
    class="small inspect"
    aria-label="Inspect stop {stop + 1}: {story.name(obstacle)}"
    aria-pressed={@is_chosen}
    on.click={if @is_chosen { inspector.show_whole_flight() } else { inspect() }}
  >
    <Icon name={icons.search}/>"Inspect"
  </button>
}

view StopIcon(obstacle: Obstacle) {
  <Icon
    name={match obstacle {
      :take_off => icons.arrow_up_right
      :crows(_, _) => icons.bird
      :thorns(_, _) => icons.sprout
      :gust(_, _) => icons.wind
      :wall(_) => icons.brick_wall
      :gate(_) => icons.door_open
      :star(_) => icons.star
      :home => icons.house
    }}
  />
}
