import ./flight { fly }
import ./lift

test "each starter fits its spool and takes off whole, but doesn't come home" {
  for course in Course.all {
    flight = fly(starter(course).pattern(), course.route())
    expect lift.magic_used(flight.woven()) <= course.spool
    expect flight.log.steps[1].event == :passed(:take_off)
    expect not flight.is_home()
  }
}

// That's how a saved pattern is known to be in the book already.
test "each weave's code is just as a loom would save it" {
  for weave in Weave.all { expect notation.write(weave.pattern()) == weave.code }
}

test "no weave in the book has a thread that was never caught" {
  for weave in Weave.all {
    expect fly(weave.pattern(), [:take_off]).remains().lost_threads() == []
  }
}
