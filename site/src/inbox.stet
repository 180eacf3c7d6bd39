// Every link that has been opened in this browser. Tabs that save under one key at the same moment
// erase each other's changes, so each link has a key of its own, which is written once.
import ./rules/course { Course }
import ./rules/looms { Link }

pub const prefix = "link/"

// Returns false if the browser wouldn't store it.
pub fn add(link: Link) -> Bool {
  Storage.set(:local, "{prefix}{link.id}", "{link.course.name} {link.code}")
}

// Every tab gets them in the same order.
pub fn all() -> List<Link> { Storage.keys(:local).filter_map(key => stored_under(key)) }

fn stored_under(key: Str) -> Link? {
  id = try key.strip_prefix(prefix)
  text = try Storage.get(:local, key)
  (name, code) = text.cut(' ')
  Link { id, course: try Course.from_name(name), code: try code }
}
