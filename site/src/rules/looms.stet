// What the browser keeps of the player's patterns. Each course has a loom of its own.
import json { Json }
import ./book { Weave }
import ./course { Course }
import ./notation
import ./pattern { Pattern }

// Patterns are saved in notation, under their course's name.
pub type Looms { patterns: Map<Text, Text> = Map() }
pub Looms is Json

pub fn Looms.new() -> Looms { Looms {} }

pub fn Looms.pattern(self, course: Course) -> Pattern {
  notation.parse(@patterns.get(course.name) else "") else book.starter(course).pattern()
}

// Whether the player can still get at a pattern without Undo, which doesn't outlast the tab.
spec fn Looms.offers(self, course: Course, code: Text) -> Bool {
  @patterns.get(course.name) == code or (any weave: Weave { weave.code == code })
}

// Saves the next state of the pattern that's being worked on.
pub fn Looms.revise(edit self, course: Course, code: Text) { @patterns[course.name] = code }

// Puts a pattern from elsewhere on a loom.
pub fn Looms.load(edit self, course: Course, code: Text) {
  claim @patterns.get(course.name) == code

  // It costs the player no pattern, on any course.
  claim every other: Course {
    every kept: Text {
      if (old self).offers(other, kept) { @offers(other, kept) }
    }
  }

  @revise(course, code)
}
