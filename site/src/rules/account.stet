// Where one thread's catches went, stop by stop.
import ./cloth { damage_never_tightens }
import ./logbook { Logbook, nothing_mends }
import ./thread { Thread }

// The catches that went at one stop to opened crossings and to lost threads, and those left.
pub data Entry { stop: Size, to_openings: Int, to_losses: Int, left: Int, is_freed: Bool }

// A thread's account, up to the step `seen`.
pub fn entries(log: Logbook, thread: Thread, seen: Size) -> List<Entry> {
  require seen < log.steps.size

  // It adds up to what the thread has, or had when it pulled free.
  spec balance = remainder(log, thread, result)
  claim if log.steps[seen].cloth.has(thread) { balance == log.steps[seen].cloth.catches(thread) }
  claim every i in 1..=seen {
    if log.steps[i - 1].cloth.has(thread) and not log.steps[i].cloth.has(thread) {
      balance == log.steps[i - 1].cloth.catches(thread)
    }
  }

  // The last line gives that same number, and says so if the thread has gone.
  claim if result.last() is some(last) { last.left == balance }
  claim (result.last() is some(last) and last.is_freed) == not log.steps[seen].cloth.has(thread)

  // No line gives catches back or has nothing to tell, and no stop has two.
  claim every entry in result { is_worth_telling(entry) }
  claim every k in 1..result.size { result[k - 1].stop < result[k].stop }

  var found = List<Entry>()
  for i in 1..=seen {
    invariant remainder(log, thread, found) == held(log, thread, i - 1)
    invariant if found.last() is some(last) {
      last.left == held(log, thread, i - 1) and last.stop <= log.steps[i - 1].stop
    }

    invariant (found.last() is some(last) and last.is_freed)
      == not log.steps[i - 1].cloth.has(thread)
    invariant every k in 1..found.size { found[k - 1].stop < found[k].stop }

    entry = entry_for_step(log, thread, i) else continue
    if found.last() is some(last) and last.stop == entry.stop {
      found[found.size - 1] = Entry {
        ..entry,
        to_openings: last.to_openings + entry.to_openings,
        to_losses: last.to_losses + entry.to_losses,
      }
    } else {
      found.push(entry)
    }
  }

  proof held_stays_once_freed(log, thread, seen)
  found
}

// The catches as woven, less those that are listed as gone.
spec fn remainder(log: Logbook, thread: Thread, listed: [Entry]) -> Int {
  log.steps[0].cloth.catches(thread) - listed.sum(it => it.to_openings + it.to_losses)
}

spec fn is_worth_telling(entry: Entry) -> Bool {
  entry.to_openings >= 0
    and entry.to_losses >= 0
    and (entry.to_openings + entry.to_losses > 0 or entry.is_freed)
}

// The catches that a thread has after a step, or had when it pulled free.
spec fn held(log: Logbook, thread: Thread, i: Int) -> Int {
  require 0 <= i < log.steps.size

  if i == 0 or log.steps[i].cloth.has(thread) {
    log.steps[i].cloth.catches(thread)
  } else {
    held(log, thread, i - 1)
  }
}

proof fn held_stays_once_freed(log: Logbook, thread: Thread, seen: Int) {
  require 0 <= seen < log.steps.size
  claim every i in 1..=seen {
    if log.steps[i - 1].cloth.has(thread) and not log.steps[i].cloth.has(thread) {
      held(log, thread, seen) == log.steps[i - 1].cloth.catches(thread)
    }
  }

  nothing_mends(log, seen)
  if seen > 0 { held_stays_once_freed(log, thread, seen - 1) }
}

// It's none if the step neither cost the thread a catch nor freed it.
fn entry_for_step(log: Logbook, thread: Thread, i: Size) -> Entry? {
  require 1 <= i < log.steps.size

  spec cost = held(log, thread, i - 1) - held(log, thread, i)
  spec goes = log.steps[i - 1].cloth.has(thread) and not log.steps[i].cloth.has(thread)
  claim (result is none) == (cost == 0 and not goes)
  claim if result is some(entry) {
    is_worth_telling(entry)
      and log.steps[i - 1].cloth.has(thread)
      and entry.stop == log.steps[i].stop
      and entry.to_openings + entry.to_losses == cost
      and entry.left == held(log, thread, i)
      and entry.is_freed == goes
  }

  (before, step) = (log.steps[i - 1].cloth, log.steps[i])
  proof damage_never_tightens(before, step.cloth, thread)
  if not before.has(thread) { return none }
  (had, is_freed) = (before.catches(thread), not step.cloth.has(thread))

  // A thread goes with the catches that it had, so the rest of its wave costs it nothing.
  left = if is_freed { had } else { step.cloth.catches(thread) }
  if left == had and not is_freed { return none }
  to_openings = if step.event is :snagged(_) { had - left } else { 0 }
  Entry { stop: step.stop, to_openings, to_losses: had - left - to_openings, left, is_freed }
}
