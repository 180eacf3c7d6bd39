// A pattern, and those that it was mended from. A flight has nothing to say about any other.
import ./damage { Source }
import ./draft { Place }
import ./pattern { Direction, Pattern, Way, Yarn, is_slid }

// An earlier pattern, and the mend that was made to it.
data Version { pattern: Pattern, mend: Mend }

// Undo keeps a lineage for each step, so they share the earlier patterns.
pub type Lineage { pub readonly pattern: Pattern, earlier: List<Frozen<Version>> = [] }

// A pattern from elsewhere, such as the pattern book or a link.
pub fn Lineage.new(take pattern: Pattern) -> Lineage {
  claim result.pattern == pattern
  claim every other: Pattern { result.has(other) == (other == pattern) }

  Lineage { pattern }
}

pub fn Lineage.has(self, pattern: Pattern) -> Bool {
  pattern == @pattern or @earlier.any(it => it.pattern == pattern)
}

pub type Mend = click(place: Place, brush: Yarn) | grow(Way) | shrink(Way) | slide(Direction)

// This is the only way for a lineage to get longer.
pub fn Lineage.mend(edit self, mend: Mend) {
  claim never panics
  claim every other: Pattern { @has(other) == ((old self).has(other) or other == @pattern) }

  // A mend can't bring in a pattern from elsewhere.
  spec before = old @pattern
  claim if mend is :slide(direction) {
    is_slid(@pattern, before, direction)
  } else {
    (@pattern.wefts == before.wefts and differs_by_one(@pattern.warps, before.warps))
      or (@pattern.warps == before.warps and differs_by_one(@pattern.wefts, before.wefts))
  }

  // Marks go with their threads in a slide, and no other mend moves them.
  claim every flown: Pattern {
    if (old self).has(flown) and flown != @pattern {
      every source: Source {
        @origin(flown, source) == (old self).origin(flown, moved_from(before, mend, source))
      }
    }
  }

  // So a mark never passes to a thread that has another yarn or other frames.
  claim if mend is :slide(_) {
    (every index in 0..@pattern.warps.size {
      @pattern.warps[index]
        == before.warps[moved_from(before, mend, Source { way: :warp, index }).index]
    })
      and (every index in 0..@pattern.wefts.size {
        @pattern.wefts[index]
          == before.wefts[moved_from(before, mend, Source { way: :weft, index }).index]
      })
  }

  @earlier.push(Frozen.of(Version { pattern: @pattern, mend }))
  match mend {
    :click(place, brush) => draft.click(edit @pattern, place, brush)
    :grow(way) => @pattern.grow(way)
    :shrink(way) => @pattern.shrink(way)
    :slide(direction) => @pattern.slide(direction)
  }
}

// Whether at most one thread was changed, or added or removed at the end.
spec fn differs_by_one<T: Equal>(a: [T], b: [T]) -> Bool {
  shared = min(a.size, b.size)
  if a.size != b.size {
    return max(a.size, b.size) == shared + 1 and a[..shared] == b[..shared]
  }

  every i in 0..shared {
    every j in 0..i { a[i] == b[i] or a[j] == b[j] }
  }
}

// The place that a thread had before a mend.
spec fn moved_from(before: Pattern, mend: Mend, source: Source) -> Source {
  (index, last) = (source.index, before.size(source.way) - 1)
  if index > last { return source }
  match (mend, source.way) {
    (:slide(:left), :warp) | (:slide(:forward), :weft) => Source {
      ..source,
      index: if index == last { 0 } else { index + 1 },
    }
    (:slide(:right), :warp) | (:slide(:back), :weft) => Source {
      ..source,
      index: if index == 0 { last } else { index - 1 },
    }
    else => source
  }
}

// Marks would point at the wrong threads of a repeat that has another size.
pub fn Lineage.takes_marks_from(self, flown: Pattern) -> Bool {
  spec lines_up =
    flown.warps.size == @pattern.warps.size and flown.wefts.size == @pattern.wefts.size
  claim result == (@has(flown) and lines_up)

  @has(flown) and Way.all.all(way => flown.size(way) == @pattern.size(way))
}

// Where a thread of the repeat lay in an earlier pattern, before any slides since then. Slides can
// come back to a pattern with its threads in other places, so the latest time counts.
pub fn Lineage.origin(self, flown: Pattern, source: Source) -> Source {
  claim never panics
  claim result == if @pattern == flown { source } else { traced(@earlier, flown, source) }

  if @pattern == flown { return source }
  var found = source
  for i, version in reverse @earlier {
    invariant traced(@earlier[..i], flown, found) == traced(@earlier, flown, source)

    found = version.place_before_mend(found)
    if version.pattern == flown { break }
  }

  found
}

spec fn traced(versions: [Frozen<Version>], flown: Pattern, source: Source) -> Source {
  last = versions.last() else return source
  found = moved_from(last.pattern, last.mend, source)
  if last.pattern == flown { found } else { traced(versions[..versions.size - 1], flown, found) }
}

// No two threads are traced back to the same one.
pub proof fn Lineage.origins_differ(self, flown: Pattern, a: Source, b: Source) {
  claim a == b or @origin(flown, a) != @origin(flown, b)

  traces_differ(@earlier, flown, a, b)
}

proof fn traces_differ(versions: [Frozen<Version>], flown: Pattern, a: Source, b: Source) {
  claim a == b or traced(versions, flown, a) != traced(versions, flown, b)

  last = versions.last() else return
  traces_differ(
    versions[..versions.size - 1],
    flown,
    moved_from(last.pattern, last.mend, a),
    moved_from(last.pattern, last.mend, b),
  )
}

// A slide leaves alone a place that's past the end of the repeat, where a thread was added later.
fn Version.place_before_mend(self, source: Source) -> Source {
  :slide(direction) = @mend else return source
  size = @pattern.size(direction.way)
  if source.way != direction.way or source.index >= size { return source }
  step = if direction is :left | :forward { 1 } else { size - 1 }
  Source { ..source, index: (source.index + step) % size }
}
