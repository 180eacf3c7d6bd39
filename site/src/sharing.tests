import random
import test_tabs { BrowserTab, css, open_blank_tab, open_tab }
import ./helpers {
  book_titles, load, load_each_set_aside, open_course, open_page, saved_code, set_aside_titles,
  shared_code, text_of,
}
import ./rules/book { Weave }
import ./rules/course { Course }

with test_tabs

test "a copied link opens the same carpet on the same course, in another browser" {
  tab = open_page()
  open_course(tab, "Grand Tour")
  load(tab, "Plain weave")
  tab.click("Share")
  (_, query) = (tab.copied() else "").cut('?')
  friend = open_tab("/?{query else ""}", browser: "friend")
  expect text_of(friend, "#lift, #spool") == "216 | 432 of 576"
}

test "a link can be undone, and isn't opened again by a reload" {
  tab = open_page("/?course=orchard&pattern=g1r2-b1b2")
  expect text_of(tab, "#lift") == "216"
  tab.click("Undo")
  tab.reload()
  expect text_of(tab, "#lift") == "324"
}

test "a broken link says so, and leaves the loom alone" {
  tab = open_page("/?course=tour&pattern=g1r9-b1")
  expect tab.is_visible("That link doesn't hold a pattern that fits this loom.")
  expect text_of(tab, "#lift, #spool") == "324 | 432 of 432"
}

// No weave in the book has this one's lift.
fn open_own_pattern() -> BrowserTab {
  tab = open_page()
  tab.click("Row 1 raises frame 3")
  expect text_of(tab, "#lift") == "294"
  tab
}

fn lifts_in_book(tab: BrowserTab) -> List<Text> {
  book_titles(tab).map(title => {
    load(tab, title)
    text_of(tab, "#lift")
  })
}

test "links that are opened in other tabs don't cost the player their own pattern" {
  tab = open_own_pattern()
  open_page("/?course=orchard&pattern=g1r2-b1b2").close()
  open_page("/?course=orchard&pattern=r1g2-b1b2").close()
  expect text_of(tab, "#lift") == "216" and lifts_in_book(tab).has("294")
}

test "a weave from the book doesn't cost the player their own pattern, even after a reload" {
  tab = open_own_pattern()
  load(tab, "Plain weave")
  tab.reload()
  expect lifts_in_book(tab).has("294")
}

const loaded = "A shared pattern is on the loom. The one that was there is in the pattern book."

// Tabs that open at once all find storage as it was, and hear of each other's saves afterward. So
// each has a browser of its own here, and they're then given all that was saved. Where several
// saved under one key, the last link's save stands.
fn open_at_once(links: [Text], before: Map<Text, Text> = Map()) -> List<BrowserTab> {
  var tabs = List<BrowserTab>(), saved = Map<Text, Text>()
  for i, link in links {
    tab = open_blank_tab(browser: "at once {i}")
    for key, text in before { tab.store(:local, key, text) }
    tab.visit(link)
    tab.set_frame_rate(1)
    for key, text in all_stored(tab) {
      if before.get(key) != text { saved[key] = text }
    }

    tabs.push(tab)
  }

  for tab in tabs {
    for key, text in saved { tab.store(:local, key, text) }
  }

  tabs
}

fn all_stored(tab: BrowserTab) -> Map<Text, Text> {
  Map.of(tab.stored_keys(:local), key => (key, tab.stored(:local, key) else ""))
}

const small = "g1r2-b1b2"
const larger = "g1r2j3-b12b23b13"

test "a link with no course, or an unknown one, is for the course that's open" {
  tab = open_page()
  open_course(tab, "Thorn Valley")
  tab.visit("/?pattern={small}")
  expect saved_code(tab, course: :thicket) == small and text_of(tab, "#lift") == "216"
  tab.visit("/?course=moon&pattern={larger}")
  expect saved_code(tab, course: :thicket) == larger and text_of(tab, "#lift") == "192"
  expect set_aside_titles(tab) == ["Set aside 1 (2 × 2)"]
  open_course(tab, "Orchard Hop")
  expect shared_code(tab) == Weave.chain.code
}

test "a link to the pattern that's already on its loom only opens that course" {
  tab = open_page("/?course=thicket&pattern={Weave.lanterns.code}")
  expect tab.name_of(css("#sky")) == "The sky over Thorn Valley" and text_of(tab, "#lift") == "288"
  expect not tab.address().contains("=")
  expect not tab.has_text(css("body"), "shared pattern") and not tab.has_text(css("body"), "link")
  expect tab.is_disabled("Undo") and set_aside_titles(tab) == []
}

// Storage has a link to the small pattern, and a save with the larger one on that loom.
fn open_with_stored_link(received: Str) -> BrowserTab {
  tab = open_blank_tab()
  tab.store(:local, "link/a1", "orchard {small}")
  looms = `{"patterns":{"orchard":"g1r2j3-b12b23b13"},"replaced":{},"received":` + received + "\}"
  tab.store(:local, "looms", looms)
  tab.visit("/")
  tab
}

test "a stored link that the save has received isn't loaded again" {
  tab = open_with_stored_link(`["a1"]`)
  expect shared_code(tab) == larger and set_aside_titles(tab) == []
  expect tab.is_disabled("Undo")
}

test "a stored link that the save lacks is loaded as the page opens, with no step to undo" {
  tab = open_with_stored_link("[]")
  expect shared_code(tab) == small and set_aside_titles(tab) == ["Set aside 1 (3 × 3)"]
  expect tab.is_disabled("Undo")
}

test "two links that are opened at once are each on their course's loom" {
  tabs = open_at_once(["/?course=thicket&pattern={small}", "/?course=strait&pattern={larger}"])
  expect tabs.all(tab => tab.is_visible(loaded) and not tab.address().contains("pattern"))
  expect tabs.map(shared_code) == [small, larger]
  tabs[0].reload()
  for (title, code) in [("Thorn Valley", small), ("Windy Strait", larger)] {
    open_course(tabs[0], title)
    expect shared_code(tabs[0]) == code
  }
}

test "of two links opened at once for one course, one is on its loom and the other is set aside" {
  tabs = open_at_once([small, larger].map(code => "/?course=thicket&pattern={code}"))
  shown = shared_code(tabs[0])
  tabs[1].reload()
  expect shared_code(tabs[1]) == shown
  expect ([shown] + load_each_set_aside(tabs[1], shared_code)).sorted() == [small, larger]
}

test "whichever links are opened at once, every tab has them all, and the player's own pattern" {
  set_time_limit(240s)
  seed = each(1, 2, 3)
  var rng = random.new(seed)
  own = open_own_pattern()
  (own_code, before) = (shared_code(own), all_stored(own))
  own.close()
  courses = [Course.orchard, :tour]
  links = List.filled_by(seed + 1, _ => (courses[rng.below(2)], "g1r2-b1b{2 + rng.below(4)}"))
  tabs = open_at_once(
    links.map(((course, code)) => "/?course={course.name}&pattern={code}"),
    before: before,
  )
  expect tabs.all(tab => tab.is_visible(loaded))
  tab = tabs[rng.below(tabs.size)]
  for other in tabs {
    if other != tab { other.close() }
  }

  if seed != 2 { tab.reload() }
  for course in courses {
    open_course(tab, course.title)
    sent = links.filter(it => it.0 == course).map(it => it.1)
    shown = shared_code(tab)
    expect sent.is_empty() or sent.has(shown)
    kept = [shown] + load_each_set_aside(tab, shared_code)
    expect sent.all(code => kept.has(code)) and (course != :orchard or kept.has(own_code))
  }
}

test "a tab that can't keep its pattern says so, and leaves the link in its address" {
  tab = open_blank_tab()
  tab.set_storage_full(true)
  link = "/?course=thicket&pattern={small}"
  tab.visit(link)
  expect tab.address() == link and not tab.is_visible(loaded)
  expect tab.has_text(css("body"), "couldn't keep the shared pattern") and shared_code(tab) == small
  tab.set_storage_full(false)
  tab.reload()
  expect tab.is_visible(loaded) and tab.address() != link
  tab.reload()
  expect shared_code(tab) == small
}

test "a link that lost the race can still be undone, mended and opened again" {
  set_time_limit(120s)
  link = "/?course=thicket&pattern={small}"
  tab = open_at_once([link, "/?course=strait&pattern={larger}"])[0]
  tab.click("Undo")
  expect shared_code(tab) == Weave.lanterns.code
  for label in ["Redo", "Slide left"] { tab.click(label) }
  tab.visit("/")
  open_course(tab, "Thorn Valley")
  expect shared_code(tab) == "r2g1-b1b2"
  tab.visit(link)
  expect shared_code(tab) == small and load_each_set_aside(tab, shared_code) == ["r2g1-b1b2"]
}

test "a link is kept even if a tab that hadn't heard of it saves a mend on the same loom" {
  own = open_own_pattern()
  (own_code, unaware) = (shared_code(own), own.stored(:local, "looms"))
  tab = open_page("/?course=orchard&pattern={small}")
  tab.store(:local, "looms", unaware)
  expect shared_code(tab) == small
  tab.reload()
  expect shared_code(tab) == small and load_each_set_aside(tab, shared_code) == [own_code]
}
