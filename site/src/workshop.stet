// The course that's open, the pattern on its loom, and the ways to change it.
import page
import storage
import extra/undo { History }
import ./inbox
import ./rules/cloth { weave }
import ./rules/course { Course }
import ./rules/lineage { Lineage, Mend }
import ./rules/looms { Link, Looms }
import ./rules/notation
import ./rules/pattern { Pattern, Yarn }
import ./trophies

// What this tab has done on one loom: where it left off, and the steps for Undo.
data Work { lineage: Lineage, history: History<Lineage> = History<Lineage>.new() }

// Where a pattern that's going on the loom has come from.
type Origin = own_work | book | link(Link)

live saved_looms = storage.slot("looms", Looms(), on.outside_change: forget_overtaken_work())
live other_tabs = storage.watch(inbox.prefix, on.outside_change: hear_of_links())
var links = inbox.all()

// What's saved may lack a link, if two tabs saved at once.
live looms = {
  var whole = copy @saved_looms.value
  whole.catch_up(@links)
  whole
}

live last_course = storage.slot("course", "")

pub var course = Course.from_name(@last_course.value) else Course.orchard
pub var brush = Yarn.magic
var work = Map<Course, Work>()

pub live pattern = @looms.pattern(@course)
pub live set_aside = @looms.set_aside(@course, trophies.beaten(@course))

// What this tab didn't save, it knows nothing about, so that starts a lineage of its own.
pub live lineage = @work.get(@course)?.lineage else Lineage(@pattern)

pub live cloth = weave(@pattern)
pub live can_undo = @work.get(@course)?.history.can_undo() else false
pub live can_redo = @work.get(@course)?.history.can_redo() else false

pub fn open(chosen: Course) {
  @course = chosen
  @last_course.set(chosen.name)
}

pub fn pick_up(yarn: Yarn) { @brush = yarn }

pub fn mend(how: Mend) {
  var mended = copy @lineage
  mended.mend(how)
  change_to(mended)
}

pub fn put_on_loom(another: Pattern) { change_to(Lineage(another), origin: :book) }

// Puts a link's pattern on the loom. Returns false if it may not outlast a reload.
pub fn receive(shared: Pattern) -> Bool {
  link = Link { id: page.uuid(), course: @course, code: notation.write(shared) }
  change_to(Lineage(shared), origin: :link(link))
  is_kept = inbox.add(link)
  hear_of_links()
  is_kept
}

// Every change comes through here, and is one step for Undo.
fn change_to(changed: Lineage, origin: Origin = :own_work) {
  if changed.pattern == @pattern { return }
  var done = take_work()
  done.history.record(replace(edit done.lineage, changed))
  save(done, origin: origin)
}

pub fn undo() {
  if not @can_undo { return }
  var done = take_work()
  done.history.undo(edit done.lineage)
  save(done)
}

pub fn redo() {
  if not @can_redo { return }
  var done = take_work()
  done.history.redo(edit done.lineage)
  save(done)
}

// A save may be the first to hear of another tab's change, and work that isn't saved yet would then
// look overtaken. So it leaves the map, and `save` puts it back.
fn take_work() -> Work {
  @work.swap_remove(@course) else Work { lineage: Lineage(@pattern) }
}

fn save(take done: Work, origin: Origin = :own_work) {
  (at, code, beaten) = (@course, notation.write(done.lineage.pattern), trophies.beaten(@course))
  opened = copy @links
  @saved_looms.change(it => {
    it.catch_up(opened)
    match origin {
      :own_work => it.revise(at, code)
      :book => it.load(at, code, beaten)
      :link(link) => it.receive(link, beaten)
    }
  })

  @work[@course] = done
}

fn hear_of_links() {
  @links = inbox.all()
  forget_overtaken_work()
}

// Once another tab has changed a loom, Undo there would only erase that tab's work.
fn forget_overtaken_work() {
  now = copy @looms
  @work.retain((course, it) => it.lineage.pattern == now.pattern(course))
}
