// The pattern on the loom, and the ways to change it.
import extra/undo { History }
import ./rules/book
import ./rules/cloth { weave }
import ./rules/course { Course }
import ./rules/draft { Place }
import ./rules/pattern { Pattern, Way, Yarn }

pub var course = Course.orchard
pub var pattern = book.starter(:orchard).pattern()
pub var brush = Yarn.magic
var history = History<Pattern>.new()

pub live cloth = weave(@pattern)
pub live can_undo = @history.can_undo()
pub live can_redo = @history.can_redo()

pub fn pick_up(yarn: Yarn) { @brush = yarn }

pub fn click(place: Place) {
  var changed = copy @pattern
  draft.click(edit changed, place, @brush)
  put_on_loom(changed)
}

pub fn grow(way: Way) {
  var changed = copy @pattern
  changed.grow(way)
  put_on_loom(changed)
}

pub fn shrink(way: Way) {
  var changed = copy @pattern
  changed.shrink(way)
  put_on_loom(changed)
}

// Every change comes through here, and is one step for Undo.
pub fn put_on_loom(changed: Pattern) {
  if changed == @pattern { return }
  @history.record(@pattern)
  @pattern = changed
}

pub fn undo() { @history.undo(edit @pattern) }
pub fn redo() { @history.redo(edit @pattern) }
