// What this tab has done on each loom: where it left off, and the steps for Undo.
import extra/undo { History }
import ./rules/course { Course }
import ./rules/lineage { Lineage }
import ./rules/looms { Looms }
import ./rules/pattern { Pattern }

data Work { lineage: Lineage, steps: History<Lineage> = History<Lineage>.new() }

var work = Map<Course, Work>()

pub fn lineage_on(course: Course) -> Lineage? { @work.get(course)?.lineage }
pub fn can_undo(course: Course) -> Bool { @work.get(course)?.steps.can_undo() else false }
pub fn can_redo(course: Course) -> Bool { @work.get(course)?.steps.can_redo() else false }

pub type Move = change_to(Lineage) | undo | redo

// Moves on from the pattern that's on a loom, and has `save` keep the one that it comes to.
pub fn make<R: Owned>(take move: Move, course: Course, from: Pattern, save: fn(Pattern) -> R) -> R {
  // A save may be the first to hear of another tab's change, and work that isn't saved yet would
  // then look overtaken. So it's out of the map until the save is over.
  var done = @work.swap_remove(course) else Work { lineage: Lineage(from) }
  match take move {
    :change_to(changed) => done.steps.record(replace(edit done.lineage, changed))
    :undo => done.steps.undo(edit done.lineage)
    :redo => done.steps.redo(edit done.lineage)
  }

  answer = save(done.lineage.pattern)
  @work[course] = done
  answer
}

// Once another tab has changed a loom, Undo there would only erase that tab's work.
pub fn forget_overtaken(now: Looms) {
  @work.retain((course, it) => it.lineage.pattern == now.pattern(course))
}
