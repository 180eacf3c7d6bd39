// The best carpet so far on each course.
import json { Json }
import storage
import ./rules/course { Course }
import ./rules/flight { Flight }
import ./rules/notation
import ./rules/pattern { Pattern }

data Best { pattern: Text, awards: Int }
Best is Json

live bests = storage.slot("bests", Map<Text, Best>())

pub fn awards_won(course: Course) -> Int { @bests.value.get(course.name)?.awards else 0 }

pub fn best_pattern(course: Course) -> Pattern? {
  notation.parse(try @bests.value.get(course.name)?.pattern)
}

// A flight that does as well as the best takes its place, so the newest design is the one kept.
pub fn record(course: Course, flight: Flight) {
  best = Best { pattern: notation.write(flight.woven().pattern), awards: flight.awards().size }
  if best.awards == 0 { return }
  @bests.change(it => {
    if best.awards >= (it.get(course.name)?.awards else 0) { it[course.name] = copy best }
  })
}
