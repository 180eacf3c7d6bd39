// A carpet's damage, mapped back to the pattern that it was woven from.
import ./cloth { Cloth }
import ./pattern { Pattern, Way }
import ./thread { Spot, Thread, all_spots, all_threads }

// One thread of the repeat. The carpet has several copies of it.
pub data Source { way: Way, index: Size }

// Which thread of the pattern the loom was on when it wove this one. Another may have the same
// settings, and that one isn't to blame.
spec fn is_woven_from(pattern: Pattern, thread: Thread, of: Source) -> Bool {
  match thread {
    :warp(column) => of.way == :warp and of.index == column % pattern.warps.size
    :weft(row) => of.way == :weft and of.index == row % pattern.wefts.size
  }
}

pub fn source(pattern: Pattern, thread: Thread) -> Source {
  claim is_woven_from(pattern, thread, result)

  // The thread that's blamed has the very settings that wove this one.
  claim result.way == thread.way() and result.index < pattern.size(result.way)
  claim match thread {
    :warp(column) => pattern.warps[result.index] == pattern.warp(column)
    :weft(row) => pattern.wefts[result.index] == pattern.weft(row)
  }

  Source { way: thread.way(), index: thread.index() % pattern.size(thread.way()) }
}

pub fn copies(pattern: Pattern, of: Source) -> List<Thread> {
  claim every thread: Thread { result.has(thread) == is_woven_from(pattern, thread, of) }

  all_threads().filter(thread => source(pattern, thread) == of)
}

pub data Toll { lost: Size, woven: Size }

pub fn toll(cloth: Cloth, of: Source) -> Toll {
  // A thread of the pattern is marked if, and only if, a copy of it has gone.
  claim (result.lost > 0) == (any thread: Thread {
    not cloth.has(thread) and is_woven_from(cloth.pattern, thread, of)
  })

  spec woven = all_threads().filter(thread => is_woven_from(cloth.pattern, thread, of))
  claim result.woven == woven.size and result.lost == woven.count(thread => not cloth.has(thread))
  claim result.lost <= result.woven

  threads = copies(cloth.pattern, of)
  Toll { lost: threads.count(thread => not cloth.has(thread)), woven: threads.size }
}

// The crossings of the repeat that were pulled open anywhere, each as its column and row.
pub fn weak_spots(cloth: Cloth) -> Set<(Size, Size)> {
  claim every column: Size {
    every row: Size {
      result.has((column, row)) == (any spot: Spot {
        cloth.is_open(spot)
          and is_woven_from(cloth.pattern, :warp(spot.column), Source { way: :warp, index: column })
          and is_woven_from(cloth.pattern, :weft(spot.row), Source { way: :weft, index: row })
      })
    }
  }

  (across, along) = (cloth.pattern.warps.size, cloth.pattern.wefts.size)
  opened = all_spots().filter(spot => cloth.is_open(spot))
  Set.of(opened.map(spot => (Size(spot.column % across), Size(spot.row % along))))
}
