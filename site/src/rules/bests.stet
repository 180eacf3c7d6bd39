// What the browser keeps of the best carpet on each course.
import json { Json }
import ./course { Course }

// Patterns are in notation. `beaten` has the earlier bests, oldest first. They're kept here, and
// not just with the looms, so that one save both replaces a best and sets it aside.
pub data Best { pattern: Text, awards: Int, beaten: List<Text> = [] }
pub Best is Json

// Each is saved under its course's name.
pub type Bests = Map<Text, Best>

pub fn awards_won(bests: Bests, course: Course) -> Int { bests.get(course.name)?.awards else 0 }

pub fn beaten(bests: Bests, course: Course) -> List<Text> { bests.get(course.name)?.beaten else [] }

// Enters a carpet that has finished its flight.
pub fn enter(edit bests: Bests, course: Course, code: Text, awards: Size) {
  // It becomes the best just when it wins more than the best so far.
  claim if awards > ((old bests).get(course.name)?.awards else 0) {
    bests.get(course.name) is some(best) and best.pattern == code and best.awards == awards
  } else {
    bests == old bests
  }

  claim every other: Course {
    other == course or bests.get(other.name) == (old bests).get(other.name)
  }

  // The one that it beats goes after those that were beaten before.
  claim if bests != old bests { beaten(bests, course) == ever_best(old bests, course) }

  // It costs the player no award, and no carpet that has been their best, on any course.
  claim every other: Course { awards_won(bests, other) >= awards_won(old bests, other) }
  claim every other: Course {
    every kept in ever_best(old bests, other) { ever_best(bests, other).has(kept) }
  }

  if awards <= awards_won(bests, course) { return }
  var entry = Best { pattern: code, awards }
  if bests.get(course.name) is some(best) { entry.beaten = best.beaten + [best.pattern] }
  bests[course.name] = entry
}

spec fn ever_best(bests: Bests, course: Course) -> [Text] {
  best = bests.get(course.name) else return []
  best.beaten + [best.pattern]
}
