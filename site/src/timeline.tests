import ./rules/book
import ./rules/course { Course }
import ./rules/flight { fly }
import ./rules/notation { known }
import ./rules/pattern { Pattern }

test "every step is shown, in order, after the weaving" (pattern: Pattern, course: Course) {
  timeline = Timeline(fly(pattern, course.route()))
  expect timeline.times.size == timeline.flight.log.steps.size
  expect timeline.step_at(weaving_ends) == 0
  for i, time in timeline.times { expect timeline.step_at(time) == i }
  expect timeline.step_at(timeline.duration()) == timeline.times.size - 1
}

test "the carpet is at each obstacle when it meets it, and ends on the roof" {
  timeline = Timeline(fly(known("g1g2-b1b2"), Course.orchard.route()))
  for stop in 0..7 {
    expect timeline.pose(timeline.arrival(stop)).distance.is_near(F64(stop), 1e-9)
  }

  expect timeline.pose(timeline.duration())
    == Pose { lift: 432.0, roll: 0.0, pitch: 0.0, distance: 6.0, resting: 1.0 }
}

test "a carpet that hits a wall ends on the ground in front of it, with the lift that it had left" {
  timeline = Timeline(fly(book.starter(:orchard).pattern(), Course.orchard.route()))
  pose = timeline.pose(timeline.duration())
  expect pose.fallen == 1.0 and pose.lift == 216.0 and 4.8 < pose.distance < 5.0
}
