import ./notation { known }

test "a lineage has each pattern that it went through, and takes marks from those of its size" {
  (first, longer, dyed) = (known("r1r2-b1b2"), known("r1r2-b1b2b1"), known("g1r2-b1b2"))
  var lineage = Lineage(first)
  lineage.mend(:grow(:weft))
  expect lineage.pattern == longer and lineage.has(first) and not lineage.takes_marks_from(first)
  lineage.mend(:shrink(:weft))
  expect not lineage.has(dyed)
  lineage.mend(:click(Place { x: 1, y: 0 }, :magic))
  expect lineage.pattern == dyed and lineage.has(longer)
  expect [first, longer, dyed].map(it => lineage.takes_marks_from(it)) == [true, false, true]
}
