// A carpet's damage, mapped back to the pattern that it was woven from.
import ./cloth { Cloth, weave }
import ./pattern { Pattern, Way }
import ./thread { Spot, Thread, all_spots, all_threads }

// One thread of the repeat. The carpet has several copies of it.
pub data Source { way: Way, index: Size }

// Which thread of the pattern the loom was on when it wove this one. Another may have the same
// settings, and that one isn't to blame.
pub spec fn is_woven_from(pattern: Pattern, thread: Thread, of: Source) -> Bool {
  match thread {
    :warp(column) => of.way == :warp and of.index == column % pattern.warps.size
    :weft(row) => of.way == :weft and of.index == row % pattern.wefts.size
  }
}

pub fn source(pattern: Pattern, thread: Thread) -> Source {
  claim is_woven_from(pattern, thread, result)

  // The thread that's blamed has the very settings that wove this one.
  claim result.way == thread.way() and result.index < pattern.size(result.way)
  claim match thread {
    :warp(column) => pattern.warps[result.index] == pattern.warp(column)
    :weft(row) => pattern.wefts[result.index] == pattern.weft(row)
  }

  Source { way: thread.way(), index: thread.index() % pattern.size(thread.way()) }
}

pub fn copies(pattern: Pattern, of: Source) -> List<Thread> {
  claim every thread: Thread { result.has(thread) == is_woven_from(pattern, thread, of) }

  all_threads().filter(thread => source(pattern, thread) == of)
}

// What a carpet suffered between two moments of its flight.
pub data Damage { before: Cloth, after: Cloth }

pub fn since_woven(cloth: Cloth) -> Damage {
  claim result.after == cloth
  claim every thread: Thread { result.frees(thread) == not cloth.has(thread) }
  claim every spot: Spot { result.opens(spot) == cloth.is_open(spot) }

  Damage { before: weave(cloth.pattern), after: cloth }
}

pub fn Damage.frees(self, thread: Thread) -> Bool { @before.has(thread) and not @after.has(thread) }
pub fn Damage.opens(self, spot: Spot) -> Bool { @after.is_open(spot) and not @before.is_open(spot) }

pub fn Damage.lost(self) -> List<Thread> {
  claim every thread: Thread { result.has(thread) == @frees(thread) }
  claim result.size == all_threads().count(thread => @frees(thread))

  all_threads().filter(thread => @frees(thread))
}

pub fn Damage.opened(self) -> List<Spot> {
  claim every spot: Spot { result.has(spot) == @opens(spot) }
  claim result.size == all_spots().count(spot => @opens(spot))

  all_spots().filter(spot => @opens(spot))
}

pub fn Damage.is_empty(self) -> Bool { @lost().is_empty() and @opened().is_empty() }

pub data Toll { lost: Size, woven: Size }

pub fn Damage.toll(self, of: Source) -> Toll {
  // A thread of the pattern is marked if, and only if, a copy of it has gone.
  claim (result.lost > 0)
    == (any thread: Thread { @frees(thread) and is_woven_from(@after.pattern, thread, of) })

  spec woven = all_threads().filter(thread => is_woven_from(@after.pattern, thread, of))
  claim result.woven == woven.size and result.lost == woven.count(thread => @frees(thread))
  claim result.lost <= result.woven

  threads = copies(@after.pattern, of)
  Toll { lost: threads.count(thread => @frees(thread)), woven: threads.size }
}

// Whether a spot of the carpet is a copy of the crossing at this column and row of the repeat.
pub spec fn is_copy_of(pattern: Pattern, spot: Spot, column: Size, row: Size) -> Bool {
  is_woven_from(pattern, :warp(spot.column), Source { way: :warp, index: column })
    and is_woven_from(pattern, :weft(spot.row), Source { way: :weft, index: row })
}

// The crossings of the repeat that were pulled open anywhere, each as its column and row.
pub fn Damage.opened_in_repeat(self) -> Set<(Size, Size)> {
  claim every column: Size {
    every row: Size {
      result.has((column, row)) == (any spot: Spot {
        @opens(spot) and is_copy_of(@after.pattern, spot, column, row)
      })
    }
  }

  (across, along) = (@after.pattern.warps.size, @after.pattern.wefts.size)
  Set.of(@opened().map(spot => (Size(spot.column % across), Size(spot.row % along))))
}
