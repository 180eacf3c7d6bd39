// The best carpet so far on each course.
import storage
import ./rules/bests { Bests }
import ./rules/course { Course }
import ./rules/flight { Flight }
import ./rules/notation
import ./rules/pattern { Pattern }

live saved = storage.slot("bests", Bests())

pub fn awards_won(course: Course) -> Int { bests.awards_won(@saved.value, course) }

pub fn best_pattern(course: Course) -> Pattern? {
  notation.parse(try @saved.value.get(course.name)?.pattern)
}

pub fn beaten(course: Course) -> List<Text> { bests.beaten(@saved.value, course) }

pub fn record(course: Course, flight: Flight) {
  (code, awards) = (notation.write(flight.log.pattern()), flight.awards().size)
  if awards == 0 { return }
  @saved.change(it => bests.enter(edit it, course, code, awards))
}
