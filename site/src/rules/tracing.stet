// Which thread of a mended carpet is which of the one that flew. A thread that slides stays in its
// repeat, even when it goes round to the other end.
import ./damage { Damage, Source }
import ./lineage { Lineage }
import ./logbook { Logbook }
import ./pattern { Pattern }
import ./stops
import ./thread { Thread }

// Repeats count from the left, or from the front.
fn repeat_of(pattern: Pattern, thread: Thread) -> Size {
  thread.index() / pattern.size(thread.way())
}

// The last repeat may be cut short by the carpet's edge, and then it lacks some threads.
fn copy_in(pattern: Pattern, repeat: Size, of: Source) -> Thread? {
  damage.copies(pattern, of).first_where(it => repeat_of(pattern, it) == repeat)
}

// The thread whose flight is this one's to tell, if there was one.
pub fn flown_as(lineage: Lineage, flown: Pattern, thread: Thread) -> Thread? {
  origin = lineage.origin(flown, damage.source(lineage.pattern, thread))
  copy_in(flown, repeat_of(lineage.pattern, thread), origin)
}

// The thread that the mark on `source` leads to. `done` is the damage that's marked.
pub fn led_to(lineage: Lineage, log: Logbook, done: Damage, source: Source) -> Thread? {
  flown = done.after.pattern
  first = try stops.first_to_go(log, done, lineage.origin(flown, source))
  copy_in(lineage.pattern, repeat_of(flown, first), source)
    else damage.copies(lineage.pattern, source).max_by(it => it.index())
}
