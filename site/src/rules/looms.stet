// What the browser keeps of the player's patterns. Each course has a loom of its own.
import json { Json }
import ./book { Weave }
import ./course { Course }
import ./notation
import ./pattern { Pattern }

// Patterns are saved in notation, under their course's name. `replaced` has those that had been set
// aside by the time of the last load, oldest first. `received` has the ids of the links that were
// loaded.
pub type Looms {
  patterns: Map<Text, Text> = Map(),
  replaced: Map<Text, List<Text>> = Map(),
  received: Set<Text> = Set(),
}

pub Looms is Json

pub fn Looms.new() -> Looms { Looms {} }

pub fn Looms.pattern(self, course: Course) -> Pattern {
  notation.parse(@patterns.get(course.name) else "") else book.starter(course).pattern()
}

// `beaten` is the course's earlier bests. Any that was beaten since the last load comes at the end.
pub fn Looms.set_aside(self, course: Course, beaten: [Text]) -> List<Pattern> {
  claim every code in beaten {
    if notation.parse(code) is some(pattern) { result.has(pattern) or is_weave(code) }
  }

  @replaced_and(course, beaten).filter_map(code => notation.parse(code))
}

// What's been set aside, and after it each of `more` that the book doesn't have yet.
fn Looms.replaced_and(self, course: Course, more: [Text]) -> List<Text> {
  spec before = @replaced.get(course.name) else []
  claim result.starts_with(before)
  claim every code: Text {
    result.has(code) == (before.has(code) or (more.has(code) and not is_weave(code)))
  }

  var codes: List<Text> = @replaced.get(course.name) else []
  for code in more {
    if not codes.has(code) and not Weave.all.any(it => it.code == code) { codes.push(code) }
  }

  codes
}

spec fn is_weave(code: Text) -> Bool {
  any weave: Weave { weave.code == code }
}

// Whether the player can still get at a pattern without Undo, which doesn't outlast the tab.
spec fn Looms.offers(self, course: Course, code: Text) -> Bool {
  @patterns.get(course.name) == code
    or (@replaced.get(course.name) is some(codes) and codes.has(code))
    or is_weave(code)
}

// Whether the player has lost no pattern, on any course.
spec fn Looms.keeps_all_of(self, before: Looms) -> Bool {
  every course: Course {
    every code: Text {
      if before.offers(course, code) { @offers(course, code) }
    }
  }
}

// Saves the next state of the pattern that's being worked on.
pub fn Looms.revise(edit self, course: Course, code: Text) {
  claim @patterns.get(course.name) == code and @replaced == old @replaced
  claim @received == old @received
  claim every other: Course {
    other == course or @patterns.get(other.name) == (old @patterns).get(other.name)
  }

  @patterns[course.name] = code
}

// Puts a pattern from elsewhere on a loom. The one that was there is set aside after the bests that
// have been beaten so far, which thus keep their numbers.
pub fn Looms.load(edit self, course: Course, code: Text, beaten: [Text]) {
  claim @patterns.get(course.name) == code and @received == old @received
  claim @keeps_all_of(old self)

  var leaving: List<Text> = beaten
  if @patterns.get(course.name) is some(current) { leaving.push(current) }
  @replaced[course.name] = @replaced_and(course, leaving)
  @revise(course, code)
}

// One opening of a link. Opening the same address again makes another.
pub data Link { id: Text, course: Course, code: Text }

// Loads a link's pattern, unless that's been done.
pub fn Looms.receive(edit self, link: Link, beaten: [Text]) {
  claim every id: Text {
    @received.has(id) == ((old @received).has(id) or id == link.id)
  }

  claim if (old @received).has(link.id) {
    identical(self, old self)
  } else {
    @patterns.get(link.course.name) == link.code
  }

  claim @keeps_all_of(old self)

  if @received.has(link.id) { return }
  @received.add(link.id)
  if @patterns.get(link.course.name) != link.code { @load(link.course, link.code, beaten) }
}

// Loads again each link whose save was erased by another tab's.
pub fn Looms.catch_up(edit self, links: [Link]) {
  // Whichever save stood, each link that it lacks ends up on its loom or in its book.
  claim every i, link in links {
    (old @received).has(link.id)
      or links[..i].any(it => it.id == link.id)
      or @offers(link.course, link.code)
  }

  // That costs the player no pattern, and happens just once, so it undoes no later mend.
  claim @keeps_all_of(old self)
  claim every link in links { @received.has(link.id) }
  claim if links.all(link => (old @received).has(link.id)) { identical(self, old self) }

  for at, link in links {
    invariant every id: Text {
      @received.has(id) == ((old @received).has(id) or links[..at].any(it => it.id == id))
    }

    invariant every i in 0..at {
      (old @received).has(links[i].id)
        or links[..i].any(it => it.id == links[i].id)
        or @offers(links[i].course, links[i].code)
    }

    // This is worked out again at each reading, until the next save. If it took the beaten bests,
    // one that was beaten meanwhile would go ahead of what it set aside, and renumber that. They
    // aren't lost, since `set_aside` lists them anyway.
    @receive(link, [])
  }
}
