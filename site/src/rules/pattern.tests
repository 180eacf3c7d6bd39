import ./notation { known }

// Draws the crossings, with | where the warp is on top and - where the weft is.
fn drawn(pattern: Pattern, columns: Size, rows: Size) -> List<Text> {
  List.filled_by(rows, row => {
    var line = ""
    for column in 0..columns {
      line.add(if pattern.top_at(column, row) == :warp { "|" } else { "-" })
    }

    line
  })
}

test "a twill steps sideways, and repeats both ways" {
  expect drawn(known("r1r2r3r4-b12b23b34"), 6, 4) == ["||--||", "-||--|", "--||--", "||--||"]
}

test "toggling a frame turns over every thread that's tied to it" {
  var pattern = known("r1r2r1r3-b1b2")
  pattern.toggle(1, 0)
  expect drawn(pattern, 4, 2) == ["|-|-", "|||-"]
}

test "a repeat grows and shrinks within its limits" {
  var pattern = known("g1r2-b1w2")
  pattern.shrink(:warp)
  pattern.grow(:weft)
  expect pattern == known("g1r2-b1w2b1")
  for _ in 0..20 { pattern.grow(:warp) }
  pattern.shrink(:weft)
  expect (pattern.size(:warp), pattern.size(:weft)) == (12, 2)
}
