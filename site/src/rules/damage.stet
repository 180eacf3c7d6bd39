// A carpet's damage, mapped back to the pattern that it was woven from.
import ./cloth { Cloth }
import ./pattern { Pattern, Way }
import ./thread { Thread, all_spots, all_threads }

// One thread of the repeat. The carpet has several copies of it.
pub data Source { way: Way, index: Size }

pub fn source(pattern: Pattern, thread: Thread) -> Source {
  // The thread that's blamed has the very settings that wove this one.
  claim result.way == thread.way() and result.index < pattern.size(result.way)
  claim match thread {
    :warp(column) => pattern.warps[result.index] == pattern.warp(column)
    :weft(row) => pattern.wefts[result.index] == pattern.weft(row)
  }

  Source { way: thread.way(), index: thread.index() % pattern.size(thread.way()) }
}

pub fn copies(pattern: Pattern, of: Source) -> List<Thread> {
  all_threads().filter(thread => source(pattern, thread) == of)
}

pub data Toll { lost: Size, woven: Size }

pub fn toll(cloth: Cloth, of: Source) -> Toll {
  // A thread of the pattern is marked if, and only if, a copy of it has gone.
  claim (result.lost > 0) == (any thread: Thread {
    not cloth.has(thread) and source(cloth.pattern, thread) == of
  })

  claim result.lost <= result.woven

  threads = copies(cloth.pattern, of)
  Toll { lost: threads.count(thread => not cloth.has(thread)), woven: threads.size }
}

// The crossings of the repeat that were pulled open anywhere, each as its column and row.
pub fn weak_spots(cloth: Cloth) -> Set<(Size, Size)> {
  (across, along) = (cloth.pattern.warps.size, cloth.pattern.wefts.size)
  opened = all_spots().filter(spot => cloth.is_open(spot))
  Set.of(opened.map(spot => (Size(spot.column % across), Size(spot.row % along))))
}
