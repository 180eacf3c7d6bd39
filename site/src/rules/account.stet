// Where one thread's catches went, stop by stop.
import ./logbook { Logbook }
import ./thread { Thread }

// The catches that went at one stop to opened crossings and to lost threads, and those left.
pub data Entry { stop: Size, to_openings: Int, to_losses: Int, left: Int, is_freed: Bool }

// A thread's account, up to the step `seen`.
pub fn entries(log: Logbook, thread: Thread, seen: Size) -> List<Entry> {
  require seen < log.steps.size

  // It adds up to what the thread has, or had when it pulled free.
  spec gone = result.sum(it => it.to_openings + it.to_losses)
  spec balance = log.steps[0].cloth.catches(thread) - gone
  claim if log.steps[seen].cloth.has(thread) { balance == log.steps[seen].cloth.catches(thread) }
  claim every i in 1..=seen {
    if log.steps[i - 1].cloth.has(thread) and not log.steps[i].cloth.has(thread) {
      balance == log.steps[i - 1].cloth.catches(thread)
    }
  }

  var found = List<Entry>()
  for i in 1..=seen {
    entry = entry_for_step(log, thread, i) else continue
    if found.last() is some(last) and last.stop == entry.stop {
      found[found.size - 1] = Entry {
        ..entry,
        to_openings: last.to_openings + entry.to_openings,
        to_losses: last.to_losses + entry.to_losses,
      }
    } else {
      found.push(entry)
    }
  }

  found
}

// It's none if the step neither cost the thread a catch nor freed it.
fn entry_for_step(log: Logbook, thread: Thread, i: Size) -> Entry? {
  require 1 <= i < log.steps.size

  (before, step) = (log.steps[i - 1].cloth, log.steps[i])
  if not before.has(thread) { return none }
  (had, is_freed) = (before.catches(thread), not step.cloth.has(thread))

  // A thread goes with the catches that it had, so the rest of its wave costs it nothing.
  left = if is_freed { had } else { step.cloth.catches(thread) }
  if left == had and not is_freed { return none }
  to_openings = if step.event is :snagged(_) { had - left } else { 0 }
  Entry { stop: step.stop, to_openings, to_losses: had - left - to_openings, left, is_freed }
}
