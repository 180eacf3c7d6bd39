// A woven carpet, and what holds it together.
//
// A thread is caught each time that it goes from over to under, or back. Damage never turns a
// crossing over. It pulls crossings open, so that they stop gripping, and a thread that's left
// with too few catches slides out.
import ./pattern { Pattern, Way, Yarn }
import ./thread { Spot, Thread, all_threads, columns, rows }

pub const min_catches = 4

pub type Cloth {
  pub readonly pattern: Pattern,
  lost: [Bool; columns + rows] = [false; columns + rows],
  opened: [[Bool; columns]; rows] = [[false; columns]; rows],
}

pub fn weave(take pattern: Pattern) -> Cloth {
  claim result.pattern == pattern
  claim every thread: Thread { result.has(thread) }
  claim every spot: Spot { result.grips(spot) }

  Cloth { pattern }
}

pub fn Cloth.has(self, thread: Thread) -> Bool { not @lost[thread.number()] }

pub fn Cloth.yarn(self, thread: Thread) -> Yarn {
  match thread {
    :warp(column) => @pattern.warp(column).yarn
    :weft(row) => @pattern.weft(row).yarn
  }
}

// The cloth keeps no crossings of its own, so it can't disagree with the loom.
pub fn Cloth.top_at(self, spot: Spot) -> Way {
  claim (result == :warp) == @pattern.weft(spot.row).raises[@pattern.warp(spot.column).frame]

  @pattern.top_at(spot.column, spot.row)
}

pub fn Cloth.is_open(self, spot: Spot) -> Bool { @opened[spot.row][spot.column] }

// A crossing grips while both of its threads are there, and nothing has pulled it open.
pub fn Cloth.grips(self, spot: Spot) -> Bool {
  claim result == (not @is_open(spot) and (every way: Way { @has(spot.thread(way)) }))

  @has(:warp(spot.column)) and @has(:weft(spot.row)) and not @is_open(spot)
}

// The crossings that still hold a thread, in order, as the way that's on top at each.
spec fn holds(cloth: Cloth, thread: Thread, length: Int) -> [Way] {
  require 0 <= length <= thread.length()

  if length == 0 { return [] }
  spot = thread.spot(length - 1)
  earlier = holds(cloth, thread, length - 1)
  if cloth.grips(spot) { earlier + [cloth.top_at(spot)] } else { earlier }
}

spec fn changes(tops: [Way]) -> Int {
  if tops.size < 2 { return 0 }
  changes(tops[..tops.size - 1]) + (if tops[tops.size - 1] != tops[tops.size - 2] { 1 } else { 0 })
}

pub fn Cloth.catches(self, thread: Thread) -> Size {
  claim result == changes(holds(self, thread, thread.length()))

  var count = 0, last_top: Way? = none
  for step in 0..thread.length() {
    invariant count == changes(holds(self, thread, step))
    invariant last_top == holds(self, thread, step).last()

    spot = thread.spot(step)
    if not @grips(spot) { continue }
    top = @top_at(spot)
    if last_top is some(last) and last != top { count += 1 }
    last_top = top
  }

  count
}

// Damage never makes a thread more secure, so one that has pulled free was not judged too soon.
pub proof fn damage_never_tightens(before: Cloth, after: Cloth, thread: Thread) {
  require before.pattern == after.pattern
  require every spot: Spot { before.grips(spot) or not after.grips(spot) }
  claim after.catches(thread) <= before.catches(thread)

  fewer_changes(before, after, thread, thread.length())
}

proof fn fewer_changes(before: Cloth, after: Cloth, thread: Thread, length: Int) {
  require 0 <= length <= thread.length() and before.pattern == after.pattern
  require every spot: Spot { before.grips(spot) or not after.grips(spot) }

  spec all = holds(before, thread, length)
  spec left = holds(after, thread, length)
  claim left.size <= all.size and changes(left) <= changes(all)
  claim if left.size > 0 and left.last() != all.last() { changes(left) < changes(all) }

  if length > 0 { fewer_changes(before, after, thread, length - 1) }
}

pub fn Cloth.is_loose(self, thread: Thread) -> Bool {
  claim result == (@has(thread) and @catches(thread) < 4)

  @has(thread) and @catches(thread) < min_catches
}

pub fn Cloth.pull_open(edit self, spots: [Spot]) {
  claim @pattern == old @pattern
  claim every thread: Thread { @has(thread) == (old self).has(thread) }
  claim every spot: Spot {
    @is_open(spot) == ((old self).is_open(spot) or spots.has(spot))
  }

  for spot in spots { @opened[spot.row][spot.column] = true }
}

// Lets go of the threads that are loose now, and returns them. That may leave others loose, for
// the next call. This is the only way for a cloth to lose a thread.
pub fn Cloth.shed(edit self) -> List<Thread> {
  claim every thread: Thread { result.has(thread) == (old self).is_loose(thread) }
  claim every thread: Thread {
    @has(thread) == ((old self).has(thread) and not result.has(thread))
  }

  claim result.size == all_threads().count(thread => (old self).is_loose(thread))
  claim @pattern == old @pattern and @opened == old @opened
  claim result.is_empty() or @threads_left() < (old self).threads_left()

  loose = all_threads().filter(thread => @is_loose(thread))
  for i, thread in loose {
    invariant if i == 0 { @lost == old @lost } else { @threads_left() < (old self).threads_left() }

    @lost[thread.number()] = true
  }

  loose
}

pub fn Cloth.threads_left(self) -> Size { @lost.count(is_lost => not is_lost) }

pub fn Cloth.lost_threads(self) -> List<Thread> {
  claim every thread: Thread { result.has(thread) == not @has(thread) }

  // The page counts them, so none may be there twice.
  claim result.size == all_threads().count(thread => not @has(thread))

  all_threads().filter(thread => not @has(thread))
}
