// The course that's open, the pattern on its loom, and the ways to change it.
import json { Json }
import storage
import extra/undo { History }
import ./rules/book
import ./rules/cloth { weave }
import ./rules/course { Course }
import ./rules/lineage { Lineage, Mend }
import ./rules/notation
import ./rules/pattern { Pattern, Yarn }

// Each course has a loom of its own, whose pattern is saved in notation under the course's name.
data Looms { patterns: Map<Text, Text> = Map() }
Looms is Json

// Once another tab has changed a loom, Undo would only erase that tab's work.
live looms = storage.slot("looms", Looms {}, on.outside_change: @history.clear())
live last_course = storage.slot("course", "")

pub var course = Course.from_name(@last_course.value) else Course.orchard
pub var brush = Yarn.magic
var history = History<Lineage>.new()
var last_saved: Lineage? = none

pub live pattern = notation.parse(@looms.value.patterns.get(@course.name) else "")
  else book.starter(@course).pattern()

// What this tab didn't save, it knows nothing about, so that starts a lineage of its own.
pub live lineage = if @last_saved is some(saved) and saved.pattern == @pattern {
  saved
} else {
  Lineage(@pattern)
}

pub live cloth = weave(@pattern)
pub live can_undo = @history.can_undo()
pub live can_redo = @history.can_redo()

pub fn open(chosen: Course) {
  @course = chosen
  @last_course.set(chosen.name)
  @last_saved = none
  @history.clear()
}

pub fn pick_up(yarn: Yarn) { @brush = yarn }

pub fn mend(how: Mend) {
  var mended = copy @lineage
  mended.mend(how)
  change_to(mended)
}

pub fn put_on_loom(another: Pattern) { change_to(Lineage(another)) }

// Every change comes through here, and is one step for Undo.
fn change_to(changed: Lineage) {
  if changed.pattern == @pattern { return }
  @history.record(@lineage)
  save(changed)
}

pub fn undo() {
  var restored = copy @lineage
  if @history.undo(edit restored) { save(restored) }
}

pub fn redo() {
  var restored = copy @lineage
  if @history.redo(edit restored) { save(restored) }
}

fn save(changed: Lineage) {
  (name, code) = (@course.name, notation.write(changed.pattern))
  @looms.change(it => it.patterns[name] = copy code)
  @last_saved = changed
}
