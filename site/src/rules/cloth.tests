import ./notation { known }

const plain = "r1r2-b1b2"

fn column_spots(column: thread.Column, from: thread.Row) -> List<Spot> {
  List.filled_by(rows - from, i => Spot { column, row: from + i })
}

test "plain weave catches each thread at every step, and sheds nothing" {
  var cloth = weave(known(plain))
  expect (cloth.catches(:warp(0)), cloth.catches(:weft(35))) == (35, 23)
  expect cloth.shed().is_empty()
}

test "a thread on a frame that never rises was never caught" {
  var cloth = weave(known("r1r2r1r2r1r2r1g3-b1b2"))
  expect cloth.catches(:warp(7)) == 0
  expect cloth.shed() == [:warp(7), :warp(15), :warp(23)]
  expect cloth.shed().is_empty()
}

test "four catches hold a thread, and three don't" {
  var cloth = weave(known(plain))
  cloth.pull_open(column_spots(5, 5))
  expect cloth.catches(:warp(5)) == 4 and cloth.shed().is_empty()
  cloth.pull_open(column_spots(5, 4))
  expect cloth.shed() == [:warp(5)]
  expect cloth.lost_threads() == [:warp(5)]
}

test "a lost thread loosens the threads that it held" {
  // Every third weft is held by nothing but columns 2, 10 and 18.
  var cloth = weave(known("r1r2g3r2r1r2r1r2-b1b2w3"))
  cloth.pull_open(column_spots(2, 0) + column_spots(10, 0).filter(spot => spot.row % 3 != 2))
  expect cloth.catches(:weft(2)) == 4
  expect cloth.shed() == [:warp(2), :warp(10)]
  expect cloth.catches(:weft(2)) == 2
  expect cloth.shed() == List.filled_by(12, i => Thread.weft(i * 3 + 2))
}
