// A pattern, and those that it was mended from. A flight has nothing to say about any other.
import ./draft { Place }
import ./pattern { Pattern, Way, Yarn }

// Undo keeps a lineage for each step, so they share the earlier patterns.
pub type Lineage { pub readonly pattern: Pattern, earlier: List<Frozen<Pattern>> = [] }

// A pattern from elsewhere, such as the pattern book or a link.
pub fn Lineage.new(take pattern: Pattern) -> Lineage {
  claim result.pattern == pattern
  claim every other: Pattern { result.has(other) == (other == pattern) }

  Lineage { pattern }
}

pub fn Lineage.has(self, pattern: Pattern) -> Bool {
  pattern == @pattern or @earlier.any(it => it.value == pattern)
}

pub type Mend = click(place: Place, brush: Yarn) | grow(Way) | shrink(Way)

// This is the only way for a lineage to get longer.
pub fn Lineage.mend(edit self, mend: Mend) {
  claim never panics
  claim every other: Pattern { @has(other) == ((old self).has(other) or other == @pattern) }

  // A mend can't bring in a pattern from elsewhere.
  spec before = old @pattern
  claim (@pattern.wefts == before.wefts and differs_by_one(@pattern.warps, before.warps))
    or (@pattern.warps == before.warps and differs_by_one(@pattern.wefts, before.wefts))

  @earlier.push(Frozen.of(@pattern))
  match mend {
    :click(place, brush) => draft.click(edit @pattern, place, brush)
    :grow(way) => @pattern.grow(way)
    :shrink(way) => @pattern.shrink(way)
  }
}

// Whether at most one thread was changed, or added or removed at the end.
spec fn differs_by_one<T: Equal>(a: [T], b: [T]) -> Bool {
  shared = min(a.size, b.size)
  if a.size != b.size {
    return max(a.size, b.size) == shared + 1 and a[..shared] == b[..shared]
  }

  every i in 0..shared {
    every j in 0..i { a[i] == b[i] or a[j] == b[j] }
  }
}

// Marks would point at the wrong threads of a repeat that has another size.
pub fn Lineage.takes_marks_from(self, flown: Pattern) -> Bool {
  spec lines_up =
    flown.warps.size == @pattern.warps.size and flown.wefts.size == @pattern.wefts.size
  claim result == (@has(flown) and lines_up)

  @has(flown) and Way.all.all(way => flown.size(way) == @pattern.size(way))
}
