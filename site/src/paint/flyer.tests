const in_flight = Camera { width: 1200.0, stops: 7, zoom: 1.0, distance: 2.0 }

fn corners(pose: Pose) -> (Point, Point, Point) {
  still = Sheet { ..sheet(pose, in_flight, 0.0), ripple: 0.0 }
  (front_left, front_right) = (point(0.0, 0.0), point(fabric.width, 0.0))
  (still.at(front_left), still.at(front_right), still.at(point(fabric.width, fabric.height)))
}

test "a level carpet flies front first, at the height of a wall that it just clears" {
  (_, front, back) = corners(Pose { lift: 270.0, roll: 0.0, pitch: 0.0, distance: 2.0 })
  expect front.x > back.x and front.y == y_of(270.0) and back.y == front.y
}

test "the side with more magic is drawn higher" {
  level = Pose { lift: 270.0, roll: 0.0, pitch: 0.0, distance: 2.0 }
  (left, right, _) = corners(level)
  (rolled_left, rolled_right, _) = corners(Pose { ..level, roll: 8.0 })
  expect rolled_right.y < right.y and rolled_left.y > left.y
  (_, front, back) = corners(Pose { ..level, pitch: 8.0 })
  expect front.y < back.y
}
