import ./notation { known }

// Draws the crossings, with | where the warp is on top and - where the weft is.
fn drawn(pattern: Pattern, columns: Size, rows: Size) -> List<Text> {
  List.filled_by(rows, row => {
    var line = ""
    for column in 0..columns {
      line.add(if pattern.top_at(column, row) == :warp { "|" } else { "-" })
    }

    line
  })
}

test "a twill steps sideways, and repeats both ways" {
  expect drawn(known("r1r2r3r4-b12b23b34"), 6, 4) == ["||--||", "-||--|", "--||--", "||--||"]
}

test "toggling a frame turns over every thread that's tied to it" {
  var pattern = known("r1r2r1r3-b1b2")
  pattern.toggle(1, 0)
  expect drawn(pattern, 4, 2) == ["|-|-", "|||-"]
}

test "a repeat grows and shrinks within its limits" {
  var pattern = known("g1r2-b1w2")
  pattern.shrink(:warp)
  pattern.grow(:weft)
  expect pattern == known("g1r2-b1w2b1")
  for _ in 0..20 { pattern.grow(:warp) }
  pattern.shrink(:weft)
  expect (pattern.size(:warp), pattern.size(:weft)) == (12, 2)
}

fn slid(code: Str, direction: Direction) -> Text {
  var pattern = known(code)
  pattern.slide(direction)
  notation.write(pattern)
}

test slid {
  "g1r2j3-b1w23b4g", :left    => "r2j3g1-b1w23b4g"
  "g1r2j3-b1w23b4g", :right   => "j3g1r2-b1w23b4g"
  "g1r2j3-b1w23b4g", :forward => "g1r2j3-w23b4gb1"
  "g1r2j3-b1w23b4g", :back    => "g1r2j3-gb1w23b4"
  "g1r2-b1w2", :right         => "r2g1-b1w2"
  "r1r1-g1b2", :left          => "r1r1-g1b2"
}

test "slides move the crossings along, and the opposite ones bring them back" (pattern: Pattern) {
  var moved = copy pattern
  moved.slide(:left)
  moved.slide(:forward)
  expect drawn(moved, 24, 36) == drawn(pattern, 25, 37)[1..].map(line => "{line[1..]}")
  moved.slide(:right)
  moved.slide(:back)
  expect moved == pattern
}
