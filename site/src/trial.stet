// The latest test flight, and how far through it the viewer is.
import ./inspector
import ./rules/course { Course }
import ./rules/lift
import ./rules/logbook { Step }
import ./rules/thread { rows }
import ./timeline { Timeline }
import ./trophies
import ./workshop

pub var last_flown: Timeline? = none
pub var time = 0.0
var wants_to_play = false

// A flight stays out of sight unless it's of the pattern on the loom, or one that it was mended
// from.
pub live latest: Timeline? = if @last_flown is some(flown)
    and workshop.lineage.has(flown.flight.log.pattern()) {
  flown
} else {
  none
}

pub live magic_used = lift.magic_used(workshop.cloth)
pub live can_fly = workshop.course.has_yarn_for(workshop.pattern)

// A change to the pattern takes the flight off the screen, and undoing it brings the flight back.
pub live is_showing = @latest is some(latest) and latest.flight.log.pattern() == workshop.pattern
pub live is_over = @is_showing and @time >= (@latest?.duration() else 0.0)
pub live is_playing = @wants_to_play and @is_showing
pub live step = @latest?.step_at(@time) else 0

// How many rows are woven, counting the part of one that the shuttle has crossed.
pub live woven_rows = if @is_showing { timeline.woven_rows(@time) } else { F64(rows) }

// The row of the repeat that the shuttle is in, while the loom is at work.
pub live shuttle_row: Size? = if @woven_rows < F64(rows) {
  @woven_rows.to_int_clamped(0, rows) % workshop.pattern.wefts.size
} else {
  none
}

// The carpet as it is at this moment of the flight, or else as it would come off the loom.
pub live cloth = if @is_showing and @latest is some(latest) {
  latest.flight.log.steps[@step].cloth
} else {
  workshop.cloth
}

// However the viewer got there, a carpet that's been seen to land has been given its awards.
tested claim if @latest is some(latest) and latest.flight.log.steps[@step].event == :passed(:home) {
  trophies.awards_won(workshop.course) >= latest.flight.awards().size
}

pub fn start() {
  flight = workshop.course.attempt(workshop.pattern) else return
  @last_flown = Timeline(flight)
  @time = 0.0
  @wants_to_play = true
  inspector.reset_for_flight()
}

pub fn change_course(course: Course) {
  if course == workshop.course { return }
  @last_flown = none
  inspector.reset_for_course()
  workshop.open(course)
}

pub fn pause() { @wants_to_play = false }
pub fn resume() { @wants_to_play = true }

pub fn seek(seconds: F64) {
  pause()
  go_to(seconds)
}

pub fn skip() { seek(@latest?.duration() else 0.0) }

pub fn can_watch(stop: Size) -> Bool {
  @is_showing and @latest is some(latest) and stop <= latest.flight.log.last().stop
}

// Plays from a moment before the carpet gets to a stop.
pub fn watch(stop: Size) {
  arrival = @latest?.arrival(stop) else return
  go_to(arrival - 1.0)
  resume()
}

pub fn steps_seen_at(stop: Size) -> List<Step> {
  flown = @latest else return []
  flown.flight.log.steps[..@step + 1].filter(step => step.stop == stop)
}

fn go_to(seconds: F64) {
  flown = @latest else return
  before = @time
  @time = seconds.clamp(0.0, flown.duration())
  inspector.keep_up_with_replay(flown.flight.log, @step)
  if before < flown.last_step_time() <= @time { trophies.record(workshop.course, flown.flight) }
  if @time == flown.duration() { pause() }
}

task play {
  run while @is_playing

  var last_frame = await Window.next_frame()
  loop {
    now = await Window.next_frame()

    // A hidden tab gets no frames, so a long gap counts as a short one.
    go_to(@time + min(now - last_frame, 250.0) / 1000.0)
    last_frame = now
  }
}
