// The course that's open, the pattern on its loom, and the ways to change it. Each change is one
// step for Undo.
import storage
import ./history
import ./rules/cloth { weave }
import ./rules/course { Course }
import ./rules/lineage { Lineage, Mend }
import ./rules/pattern { Pattern }
import ./saving
import ./trophies

live last_course = storage.slot("course", "")

pub var course = Course.from_name(@last_course.value) else Course.orchard

pub live pattern = saving.looms.pattern(@course)
pub live set_aside = saving.looms.set_aside(@course, trophies.beaten(@course))

// What this tab didn't save, it knows nothing about, so that starts a lineage of its own.
pub live lineage = history.lineage_on(@course) else Lineage(@pattern)

pub live cloth = weave(@pattern)
pub live can_undo = history.can_undo(@course)
pub live can_redo = history.can_redo(@course)

pub fn open(chosen: Course) {
  @course = chosen
  @last_course.set(chosen.name)
}

pub fn mend(how: Mend) {
  var mended = copy @lineage
  mended.mend(how)
  if mended.pattern != @pattern { revise(:change_to(mended)) }
}

pub fn undo() {
  if @can_undo { revise(:undo) }
}

pub fn redo() {
  if @can_redo { revise(:redo) }
}

fn revise(take move: history.Move) {
  history.make(move, @course, @pattern, it => saving.revise(@course, it))
}

// Puts a pattern from the book on the loom.
pub fn put_on_loom(another: Pattern) {
  if another == @pattern { return }
  history.make(:change_to(Lineage(another)), @course, @pattern, it => saving.load(@course, it))
}

// Puts a link's pattern on the loom. Returns false if it may not outlast a reload.
pub fn receive(shared: Pattern) -> Bool {
  if shared == @pattern { return true }
  move = history.Move.change_to(Lineage(shared))
  is_kept = history.make(move, @course, @pattern, it => saving.receive(@course, it))

  // Storing this link may have turned up others, from tabs that opened at the same moment.
  history.forget_overtaken(saving.looms)
  is_kept
}
