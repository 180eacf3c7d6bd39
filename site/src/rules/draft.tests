import ./notation { known }

fn clicked(x: Int, y: Int) -> Text {
  var pattern = known("r1r2r1-b1b2")
  click(edit pattern, Place { x, y }, :magic)
  notation.write(pattern)
}

test "each part of the draft changes its own setting" {
  expect clicked(2, 0) == "r1g2r1-b1b2"
  expect clicked(0, 8) == "r1r2r1-b1g2"
  expect clicked(3, 6) == "r1r2r6-b1b2"
  expect clicked(9, 7) == "r1r2r1-b16b2"
  expect clicked(3, 8) == "r1r2r1-b1b12"
}

test "the corners and the margins do nothing" {
  for (x, y) in [(0, 0), (0, 6), (4, 0), (4, 6), (10, 7), (1, 9), (-1, 7), (1, -1)] {
    expect clicked(x, y) == "r1r2r1-b1b2"
  }
}

test "a thread's spool is the square that sets its yarn, and its mark is just off the paper" {
  pattern = known("r1r2r1-b1b2")
  (thread, row) = (Source { way: :warp, index: 2 }, Source { way: :weft, index: 1 })
  expect square_at(pattern, spool_place(thread)) == :warp_yarn(2)
  expect square_at(pattern, spool_place(row)) == :weft_yarn(1)
  expect toll_place(thread) == Place { x: 3, y: -1 } and toll_place(row) == Place { x: -1, y: 8 }
}
