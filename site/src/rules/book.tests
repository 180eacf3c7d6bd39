import ./flight { fly }
import ./lift

test "each starter fits its spool and takes off whole, but doesn't come home" {
  for course in Course.all {
    flight = fly(starter(course).pattern(), course.route())
    expect lift.magic_used(flight.woven()) <= course.spool
    expect flight.log.steps[1].event == :passed(:take_off)
    expect not flight.is_home()
  }
}

test "no weave in the book has a thread that was never caught" {
  for weave in Weave.all {
    expect fly(weave.pattern(), [:take_off]).remains().lost_threads() == []
  }
}
