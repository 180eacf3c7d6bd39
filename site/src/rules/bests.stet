// What the browser keeps of the best carpet on each course.
import json { Json }
import ./course { Course }

// The pattern is in notation.
pub data Best { pattern: Text, awards: Int }
pub Best is Json

// Each is saved under its course's name.
pub type Bests = Map<Text, Best>

pub fn awards_won(bests: Bests, course: Course) -> Int { bests.get(course.name)?.awards else 0 }

// Enters a carpet that has finished its flight.
pub fn enter(edit bests: Bests, course: Course, code: Text, awards: Size) {
  // It becomes the best just when it wins more than the best so far.
  claim if awards > ((old bests).get(course.name)?.awards else 0) {
    bests.get(course.name) is some(best) and best.pattern == code and best.awards == awards
  } else {
    bests == old bests
  }

  claim every other: Course {
    other == course or bests.get(other.name) == (old bests).get(other.name)
  }

  // It costs the player no award, on any course.
  claim every other: Course { awards_won(bests, other) >= awards_won(old bests, other) }

  if awards >= awards_won(bests, course) { bests[course.name] = Best { pattern: code, awards } }
}
