// What the browser keeps of the player's patterns. Each course has a loom of its own.
import json { Json }
import ./book { Weave }
import ./course { Course }
import ./notation
import ./pattern { Pattern }

// Patterns are saved in notation, under their course's name. `replaced` has those that had to make
// way for one from elsewhere, oldest first.
pub type Looms { patterns: Map<Text, Text> = Map(), replaced: Map<Text, List<Text>> = Map() }
pub Looms is Json

pub fn Looms.new() -> Looms { Looms {} }

pub fn Looms.pattern(self, course: Course) -> Pattern {
  notation.parse(@patterns.get(course.name) else "") else book.starter(course).pattern()
}

pub fn Looms.set_aside(self, course: Course) -> List<Pattern> {
  codes = @replaced.get(course.name) else return []
  codes.filter_map(code => notation.parse(code))
}

// Whether the player can still get at a pattern without Undo, which doesn't outlast the tab.
spec fn Looms.offers(self, course: Course, code: Text) -> Bool {
  @patterns.get(course.name) == code
    or (@replaced.get(course.name) is some(codes) and codes.has(code))
    or (any weave: Weave { weave.code == code })
}

// Saves the next state of the pattern that's being worked on.
pub fn Looms.revise(edit self, course: Course, code: Text) {
  claim @patterns.get(course.name) == code and @replaced == old @replaced
  claim every other: Course {
    other == course or @patterns.get(other.name) == (old @patterns).get(other.name)
  }

  @patterns[course.name] = code
}

// Puts a pattern from elsewhere on a loom.
pub fn Looms.load(edit self, course: Course, code: Text) {
  claim @patterns.get(course.name) == code

  // It costs the player no pattern, on any course.
  claim every other: Course {
    every kept: Text {
      if (old self).offers(other, kept) { @offers(other, kept) }
    }
  }

  if @patterns.get(course.name) is some(current) and not Weave.all.any(it => it.code == current) {
    edit codes = @replaced.get_or_insert(course.name, [])
    if not codes.has(current) { codes.push(current) }
  }

  @revise(course, code)
}
