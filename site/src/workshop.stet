// The course that's open, the pattern on its loom, and the ways to change it.
import json { Json }
import storage
import extra/undo { History }
import ./rules/book
import ./rules/cloth { weave }
import ./rules/course { Course }
import ./rules/draft { Place }
import ./rules/notation
import ./rules/pattern { Pattern, Way, Yarn }

// Each course has a loom of its own, whose pattern is saved in notation under the course's name.
data Looms { patterns: Map<Text, Text> = Map() }
Looms is Json

// Once another tab has changed a loom, Undo would only erase that tab's work.
live looms = storage.slot("looms", Looms {}, on.outside_change: @history.clear())
live last_course = storage.slot("course", "")

pub var course = Course.from_name(@last_course.value) else Course.orchard
pub var brush = Yarn.magic
var history = History<Pattern>.new()

pub live pattern = notation.parse(@looms.value.patterns.get(@course.name) else "")
  else book.starter(@course).pattern()

pub live cloth = weave(@pattern)
pub live can_undo = @history.can_undo()
pub live can_redo = @history.can_redo()

pub fn open(chosen: Course) {
  @course = chosen
  @last_course.set(chosen.name)
  @history.clear()
}

pub fn pick_up(yarn: Yarn) { @brush = yarn }

pub fn click(place: Place) {
  var changed = copy @pattern
  draft.click(edit changed, place, @brush)
  put_on_loom(changed)
}

pub fn grow(way: Way) {
  var changed = copy @pattern
  changed.grow(way)
  put_on_loom(changed)
}

pub fn shrink(way: Way) {
  var changed = copy @pattern
  changed.shrink(way)
  put_on_loom(changed)
}

// Every change comes through here, and is one step for Undo.
pub fn put_on_loom(changed: Pattern) {
  if changed == @pattern { return }
  @history.record(@pattern)
  save(changed)
}

pub fn undo() {
  var restored = copy @pattern
  if @history.undo(edit restored) { save(restored) }
}

pub fn redo() {
  var restored = copy @pattern
  if @history.redo(edit restored) { save(restored) }
}

fn save(changed: Pattern) {
  (name, code) = (@course.name, notation.write(changed))
  @looms.change(it => it.patterns[name] = copy code)
}
