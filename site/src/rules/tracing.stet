// Which thread of a mended carpet is which of the one that flew. A thread that slides stays in its
// repeat, even when it goes round to the other end.
import ./damage { Damage, Source, is_woven_from }
import ./lineage { Lineage }
import ./logbook { Logbook }
import ./pattern { Pattern }
import ./stops
import ./thread { Thread }

// Repeats count from the left, or from the front.
fn repeat_of(pattern: Pattern, thread: Thread) -> Size {
  thread.index() / pattern.size(thread.way())
}

// The last repeat may be cut short by the carpet's edge, and then it lacks some threads.
fn copy_in(pattern: Pattern, repeat: Size, of: Source) -> Thread? {
  damage.copies(pattern, of).first_where(it => repeat_of(pattern, it) == repeat)
}

// Whether two threads, each on its own carpet, lie between the same two ends of a repeat.
spec fn share_a_repeat(pattern: Pattern, thread: Thread, flown: Pattern, other: Thread) -> Bool {
  thread.index() / pattern.size(thread.way()) == other.index() / flown.size(other.way())
}

// Whether `other` is the copy, in the same repeat, of the same thread of the pattern.
spec fn is_same_thread(lineage: Lineage, thread: Thread, flown: Pattern, other: Thread) -> Bool {
  is_woven_from(flown, other, lineage.origin(flown, damage.source(lineage.pattern, thread)))
    and share_a_repeat(lineage.pattern, thread, flown, other)
}

// The thread whose flight is this one's to tell, if there was one.
pub fn flown_as(lineage: Lineage, flown: Pattern, thread: Thread) -> Thread? {
  claim every other: Thread {
    (result == other) == is_same_thread(lineage, thread, flown, other)
  }

  claim if lineage.pattern == flown { result == thread }

  origin = lineage.origin(flown, damage.source(lineage.pattern, thread))
  copy_in(flown, repeat_of(lineage.pattern, thread), origin)
}

// No thread is told the flight of another, since no two are told the same one.
pub proof fn no_flight_is_told_twice(lineage: Lineage, flown: Pattern, a: Thread, b: Thread) {
  require flown_as(lineage, flown, a) is some(told) and flown_as(lineage, flown, b) == told
  claim a == b

  lineage.origins_differ(
    flown,
    damage.source(lineage.pattern, a),
    damage.source(lineage.pattern, b),
  )
}

// The thread that the mark on `source` leads to. `done` is the damage that's marked.
pub fn led_to(lineage: Lineage, log: Logbook, done: Damage, source: Source) -> Thread? {
  require source.index < lineage.pattern.size(source.way)

  // It's never a neighbor.
  claim if result is some(thread) { is_woven_from(lineage.pattern, thread, source) }

  // It's in the repeat where the first copy went, or else that repeat has none and it's the last.
  spec gone = stops.first_to_go(log, done, lineage.origin(log.pattern(), source))
  claim (result is none) == (gone is none)
  claim if result is some(thread) and gone is some(first) {
    share_a_repeat(lineage.pattern, thread, log.pattern(), first)
      or (every other: Thread {
        not is_woven_from(lineage.pattern, other, source)
          or (other.index() <= thread.index()
            and not share_a_repeat(lineage.pattern, other, log.pattern(), first))
      })
  }

  // Every thread of the repeat has a copy in the first one.
  prove is_woven_from(
    lineage.pattern,
    if source.way == :warp { :warp(source.index) } else { :weft(source.index) },
    source,
  )

  flown = log.pattern()
  first = try stops.first_to_go(log, done, lineage.origin(flown, source))
  copy_in(lineage.pattern, repeat_of(flown, first), source)
    else damage.copies(lineage.pattern, source).max_by(it => it.index())
}
