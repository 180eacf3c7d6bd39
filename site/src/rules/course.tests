import ./cloth { weave }
import ./flight { fly }
import ./lift
import ./notation { known }
import ./book { Weave }
import ./model { Model }
import ./pattern { Frame, Pattern }
import ./thread { all_threads }

// These give the game away.
table solution(course: Course) -> Str {
  :orchard => "g1r2g1r3-b12b13b12b13b12b3"
  :thicket => "g1r2g1r3-b12b13b12b13b12b13b12b3"
  :strait  => "r2g1g1r3-b23b12b13b12b13b1"
  :bazaar  => "r2g1g1r3r2-b12b13b2b13b12b13"
  :tour    => "r3r3r1r3g5-g256b12346b125g245b23456g256"
}

test "every award can be won on every course, within its spool" {
  for course in Course.all {
    pattern = known(solution(course))
    expect lift.magic_used(weave(pattern)) <= course.spool
    expect fly(pattern, course.route()).awards() == [:home, :whole, :star]
  }
}

test "no course is won outright by the answer to the one before" {
  for i in 1..Course.all.size {
    course = Course.all[i]
    pattern = known(solution(Course.all[i - 1]))
    is_allowed = lift.magic_used(weave(pattern)) <= course.spool
    expect not is_allowed or fly(pattern, course.route()).awards().size < 3
  }
}

test "any pattern's flight ends at home or in a fall" (pattern: Pattern, course: Course) {
  flight = fly(pattern, course.route())
  expect flight.is_home() == (flight.log.last().event == :passed(:home))
}

fn expect_model_agrees(pattern: Pattern, course: Course) {
  var model = Model(pattern)
  for step in fly(pattern, course.route()).log.steps {
    if step.event is not (:passed(_) | :fell(_, _)) { continue }
    model.suffer(course.route()[step.stop])
    trim = lift.trim(step.cloth)
    expect all_threads().map(thread => not step.cloth.has(thread)) == model.is_gone
    expect (trim.lift, trim.roll, trim.pitch) == model.trim()
  }
}

test "any pattern flies as the plain model does" (pattern: Pattern, course: Course) {
  expect_model_agrees(pattern, course)
}

type Below12 = Int where 0 <= it < 12

// Most random patterns fall apart on the roof, so these start from one that flies.
test "a weave from the book, with a few changes, flies as the plain model does" (
  start: Weave,
  changes: [(Below12, Frame); 3],
  course: Course,
) {
  var pattern = start.pattern()
  for (row, frame) in changes { pattern.toggle(row % pattern.wefts.size, frame) }
  expect_model_agrees(pattern, course)
}
