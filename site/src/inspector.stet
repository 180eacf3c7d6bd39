// How the player has chosen to look at the carpet.
import ./rules/damage { Source }
import ./rules/logbook { Logbook }
import ./rules/obstacle { Obstacle }
import ./rules/stops
import ./rules/stretch { Face }
import ./rules/thread { Thread }

pub var face = Face.top
pub var followed: Thread? = none

// It's kept while the marks are hidden, so that it comes back with them.
pub var chosen_stop: Size? = none

// The threads of the square that the pointer or the focus came to last. They light up in the
// carpet.
pub var pointed_at: List<Source> = []

pub fn point_at(sources: [Source]) { @pointed_at = sources }

pub fn turn_over() {
  @face = if @face == :top { :underside } else { :top }
}

pub fn inspect(stop: Size, obstacle: Obstacle) {
  @chosen_stop = stop
  if obstacle is :crows(_, _) { @face = :top }
  if obstacle is :thorns(_, _) { @face = :underside }
}

pub fn show_whole_flight() { @chosen_stop = none }

// A rewind to before the stop finished ends its inspection for good.
pub fn keep_up_with_replay(log: Logbook, seen: Size) {
  if @chosen_stop is some(stop) and not stops.is_finished(log, stop, seen) { show_whole_flight() }
}

pub fn follow(thread: Thread) { @followed = thread }
pub fn put_down() { @followed = none }

pub fn reset_for_flight() {
  @face = :top
  show_whole_flight()
}

pub fn reset_for_course() {
  show_whole_flight()
  put_down()
}
