import ./cloth { weave }
import ./flight { fly }
import ./lift
import ./notation { known }
import ./pattern { Pattern }

// These give the game away.
table solution(course: Course) -> Str {
  :orchard => "g1r2g1r3-b12b13b12b13b12b3"
  :thicket => "g1r2g1r3-b12b13b12b13b12b13b12b3"
  :strait  => "r2g1g1r3-b23b12b13b12b13b1"
  :bazaar  => "r2g1g1r3r2-b12b13b2b13b12b13"
  :tour    => "r3r3r1r3g5-g256b12346b125g245b23456g256"
}

test "every award can be won on every course, within its spool" {
  for course in Course.all {
    pattern = known(solution(course))
    expect lift.magic_used(weave(pattern)) <= course.spool
    expect fly(pattern, course.route()).awards() == [:home, :whole, :star]
  }
}

test "no course is won outright by the answer to the one before" {
  for i in 1..Course.all.size {
    course = Course.all[i]
    pattern = known(solution(Course.all[i - 1]))
    is_allowed = lift.magic_used(weave(pattern)) <= course.spool
    expect not is_allowed or fly(pattern, course.route()).awards().size < 3
  }
}

test "any pattern's flight ends at home or in a fall" (pattern: Pattern, course: Course) {
  flight = fly(pattern, course.route())
  expect flight.is_home() == (flight.log.last().event == :passed(:home))
}
