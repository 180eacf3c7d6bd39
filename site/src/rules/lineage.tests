import ./notation { known }

test "a lineage has each pattern that it went through, and takes marks from those of its size" {
  (first, longer, dyed) = (known("r1r2-b1b2"), known("r1r2-b1b2b1"), known("g1r2-b1b2"))
  var lineage = Lineage(first)
  lineage.mend(:grow(:weft))
  expect lineage.pattern == longer and lineage.has(first) and not lineage.takes_marks_from(first)
  lineage.mend(:shrink(:weft))
  expect not lineage.has(dyed)
  lineage.mend(:click(Place { x: 1, y: 0 }, :magic))
  expect lineage.pattern == dyed and lineage.has(longer)
  expect [first, longer, dyed].map(it => lineage.takes_marks_from(it)) == [true, false, true]
}

fn origins(lineage: Lineage, flown: Pattern, way: Way) -> List<Size> {
  List.filled_by(lineage.pattern.size(way), index => {
    lineage.origin(flown, Source { way, index }).index
  })
}

fn mended(flown: Pattern, mends: [Mend]) -> Lineage {
  var lineage = Lineage(flown)
  for mend in mends { lineage.mend(mend) }
  lineage
}

test "a thread is traced back through slides and other mends, as far as the pattern that flew" {
  dye = Mend.click(Place { x: 1, y: 0 }, :ash)
  first = known("g1r2j3-b1b2b3b4")
  lineage = mended(first, [:slide(:left), dye, :slide(:back)])
  expect lineage.pattern == known("w2j3g1-b4b1b2b3") and lineage.takes_marks_from(first)
  expect Way.all.map(way => origins(lineage, first, way)) == [[1, 2, 0], [3, 0, 1, 2]]
  second = known("r2j3g1-b1b2b3b4")
  expect Way.all.map(way => origins(lineage, second, way)) == [[0, 1, 2], [3, 0, 1, 2]]
}

test "a slide that comes back to the pattern that flew starts afresh from there" {
  flown = known("g1r2g1r2-b1b2")
  left = Mend.slide(:left)
  expect origins(mended(flown, [left, left]), flown, :warp) == [0, 1, 2, 3]
  expect origins(mended(flown, [left, left, left]), flown, :warp) == [1, 2, 3, 0]
}

test "threads are traced through a slide at another size" {
  flown = known("g1r2j3-b1b2")

  // The first thread goes round and is removed, and the one that was added didn't fly.
  expect origins(mended(flown, [:grow(:warp), :slide(:left), :shrink(:warp)]), flown, :warp)
    == [1, 2, 3]
  expect origins(mended(flown, [:shrink(:warp), :slide(:left), :grow(:warp)]), flown, :warp)
    == [1, 0, 2]
}

// The model ties a label to each thread, and keeps those of removed threads for the next added.
test "threads are traced as labels on them would be" (flown: Pattern, mends: List<Mend>) {
  fresh = Way.all.map(_ => List.filled_by(12, i => Size(i)))
  var lineage = Lineage(flown), labels = copy fresh
  for mend in mends {
    lineage.mend(mend)
    (last_warp, last_weft) = (lineage.pattern.warps.size - 1, lineage.pattern.wefts.size - 1)
    match mend {
      :slide(:left) => move_label(edit labels[0], 0, last_warp)
      :slide(:right) => move_label(edit labels[0], last_warp, 0)
      :slide(:forward) => move_label(edit labels[1], 0, last_weft)
      :slide(:back) => move_label(edit labels[1], last_weft, 0)
      else => {}
    }

    if lineage.pattern == flown { labels = copy fresh }
    expect origins(lineage, flown, :warp) == labels[0][..last_warp + 1]
    expect origins(lineage, flown, :weft) == labels[1][..last_weft + 1]
  }
}

fn move_label(edit labels: List<Size>, from: Int, to: Int) {
  label = labels.remove(from)
  labels.insert(to, label)
}
