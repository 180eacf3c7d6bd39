import ./notation { known }

fn clicked(x: Int, y: Int) -> Text {
  var pattern = known("r1r2r1-b1b2")
  click(edit pattern, Place { x, y }, :magic)
  notation.write(pattern)
}

test "each part of the draft changes its own setting" {
  expect clicked(2, 0) == "r1g2r1-b1b2"
  expect clicked(0, 8) == "r1r2r1-b1g2"
  expect clicked(3, 6) == "r1r2r6-b1b2"
  expect clicked(9, 7) == "r1r2r1-b16b2"
  expect clicked(3, 8) == "r1r2r1-b1b12"
}

test "the corners and the margins do nothing" {
  for (x, y) in [(0, 0), (0, 6), (4, 0), (4, 6), (10, 7), (1, 9), (-1, 7), (1, -1)] {
    expect clicked(x, y) == "r1r2r1-b1b2"
  }
}
