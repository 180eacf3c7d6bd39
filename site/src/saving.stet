// Keeps the looms in the browser's storage.
//
// Tabs that save under one key at the same moment erase each other's changes, and that's just what
// happens when several links are opened at once. No link is lost, for these reasons:
//
// 1. `receive` also stores each link under a key of its own, which is never written again.
// 2. The looms are saved with the ids of the links that they've received, so a save that erases a
//    link's pattern erases its id too.
// 3. Whenever the looms are read or changed, `Looms.catch_up` first loads each link whose id they
//    lack. That's proved to lose no pattern, and to load no link that they've received.
// 4. If a link can't be stored, `receive` says so, and it stays in the tab's address.
import page
import storage
import ./history
import ./rules/course { Course }
import ./rules/looms { Link, Looms }
import ./rules/notation
import ./rules/pattern { Pattern }
import ./trophies

const link_prefix = "link/"

live saved = storage.slot("looms", Looms(), on.outside_change: forget_overtaken_work())
live other_tabs = storage.watch(link_prefix, on.outside_change: hear_of_links())
var links = stored_links()

pub live looms = {
  var whole = copy @saved.value
  whole.catch_up(@links)
  whole
}

fn change(make_change: pure fn(edit Looms)) {
  opened = copy @links
  @saved.change(it => {
    it.catch_up(opened)
    make_change(edit it)
  })
}

// Saves the player's own work, over the pattern that was on the loom.
pub fn revise(course: Course, pattern: Pattern) {
  code = notation.write(pattern)
  change(it => it.revise(course, code))
}

// Saves a pattern from the book, and sets aside the one that was on the loom.
pub fn load(course: Course, pattern: Pattern) {
  (code, beaten) = (notation.write(pattern), trophies.beaten(course))
  change(it => it.load(course, code, beaten))
}

// Does the same for a link's pattern. Returns false if it may not outlast a reload.
pub fn receive(course: Course, pattern: Pattern) -> Bool {
  link = Link { id: page.uuid(), course, code: notation.write(pattern) }
  beaten = trophies.beaten(course)

  // The loom changes first. A link that's stored but not yet received looks like one whose save was
  // erased, so any tab's `catch_up` could load it, and set the old pattern aside out of order.
  change(it => it.receive(link, beaten))
  is_stored = Storage.set(:local, "{link_prefix}{link.id}", "{course.name} {link.code}")
  @links = stored_links()
  is_stored
}

fn hear_of_links() {
  @links = stored_links()
  forget_overtaken_work()
}

fn forget_overtaken_work() { history.forget_overtaken(@looms) }

// Every link that has been opened in this browser. Every tab gets them in the same order.
fn stored_links() -> List<Link> { Storage.keys(:local).filter_map(key => link_under(key)) }

fn link_under(key: Str) -> Link? {
  id = try key.strip_prefix(link_prefix)
  text = try Storage.get(:local, key)
  (name, code) = text.cut(' ')
  Link { id, course: try Course.from_name(name), code: try code }
}
