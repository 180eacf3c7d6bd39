// The last test flight, and how far through it the viewer is.
import ./inspector
import ./rules/course { Course }
import ./rules/lift
import ./rules/logbook { Step }
import ./rules/thread { rows }
import ./timeline { Timeline }
import ./trophies
import ./workshop

// It's kept whatever goes on the loom, so that it can show again after an Undo.
pub var last_on_course: Timeline? = none
pub var time = 0.0
var wants_to_play = false

// That flight, while the loom has the very pattern that flew. Only then can it be played.
pub live on_screen: Timeline? = if @last_on_course is some(flown)
    and flown.flight.log.pattern() == workshop.pattern {
  flown
} else {
  none
}

// The log also keeps a flight's notes on the patterns that were mended from the one that flew.
pub live has_notes =
  @last_on_course is some(flown) and workshop.lineage.has(flown.flight.log.pattern())

pub live is_over = @on_screen is some(flown) and @time >= flown.duration()
pub live is_playing = @wants_to_play and @on_screen is not none
pub live step = @last_on_course?.step_at(@time) else 0

pub live magic_used = lift.magic_used(workshop.cloth)
pub live can_fly = workshop.course.has_yarn_for(workshop.pattern)

// How many rows are woven, counting the part of one that the shuttle has crossed.
pub live woven_rows = if @on_screen is none { F64(rows) } else { timeline.woven_rows(@time) }

// The row of the repeat that the shuttle is in, while the loom is at work.
pub live shuttle_row: Size? = if @woven_rows < F64(rows) {
  @woven_rows.to_int_clamped(0, rows) % workshop.pattern.wefts.size
} else {
  none
}

// The carpet as it is at this moment of the flight, or else as it would come off the loom.
pub live cloth = if @on_screen is some(flown) {
  flown.flight.log.steps[@step].cloth
} else {
  workshop.cloth
}

// However the viewer got there, a carpet that's been seen to land has been given its awards.
tested claim if @last_on_course is some(flown)
    and flown.flight.log.steps[@step].event == :passed(:home) {
  trophies.awards_won(workshop.course) >= flown.flight.awards().size
}

pub fn start() {
  flight = workshop.course.attempt(workshop.pattern) else return
  @last_on_course = Timeline(flight)
  @time = 0.0
  @wants_to_play = true
  inspector.reset_for_flight()
}

pub fn change_course(course: Course) {
  if course == workshop.course { return }
  @last_on_course = none
  inspector.reset_for_course()
  workshop.open(course)
}

pub fn pause() { @wants_to_play = false }
pub fn resume() { @wants_to_play = true }

pub fn seek(seconds: F64) {
  pause()
  go_to(seconds)
}

pub fn skip() {
  if @on_screen is some(flown) { seek(flown.duration()) }
}

pub fn can_watch(stop: Size) -> Bool {
  @on_screen is some(flown) and stop <= flown.flight.log.last().stop
}

// Plays from a moment before the carpet gets to a stop.
pub fn watch(stop: Size) {
  arrival = @on_screen?.arrival(stop) else return
  go_to(arrival - 1.0)
  resume()
}

pub fn steps_seen_at(stop: Size) -> List<Step> {
  if not @has_notes { return [] }
  flown = @last_on_course else return []
  flown.flight.log.steps[..@step + 1].filter(step => step.stop == stop)
}

fn go_to(seconds: F64) {
  flown = @on_screen else return
  before = @time
  @time = seconds.clamp(0.0, flown.duration())
  inspector.keep_up_with_replay(flown.flight.log, @step)
  if before < flown.last_step_time() <= @time { trophies.record(workshop.course, flown.flight) }
  if @time == flown.duration() { pause() }
}

task play {
  run while @is_playing

  var last_frame = await Window.next_frame()
  loop {
    now = await Window.next_frame()

    // A hidden tab gets no frames, so a long gap counts as a short one.
    go_to(@time + min(now - last_frame, 250.0) / 1000.0)
    last_frame = now
  }
}
