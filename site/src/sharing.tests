import test_tabs { BrowserTab, css, open_tab }
import ./helpers { book_titles, load, open_page, text_of }

with test_tabs

test "a copied link opens the same carpet on the same course, in another browser" {
  tab = open_page()
  tab.click(css("[role=tab]", showing: "Grand Tour"))
  load(tab, "Plain weave")
  tab.click("Share")
  (_, query) = (tab.copied() else "").cut('?')
  friend = open_tab("/?{query else ""}", browser: "friend")
  expect text_of(friend, "#lift, #spool") == "216 | 432 of 576"
}

test "a link can be undone, and isn't opened again by a reload" {
  tab = open_page("/?course=orchard&pattern=g1r2-b1b2")
  expect text_of(tab, "#lift") == "216"
  tab.click("Undo")
  tab.reload()
  expect text_of(tab, "#lift") == "324"
}

test "a broken link says so, and leaves the loom alone" {
  tab = open_page("/?course=tour&pattern=g1r9-b1")
  expect tab.is_visible("That link doesn't hold a pattern that fits this loom.")
  expect text_of(tab, "#lift, #spool") == "324 | 432 of 432"
}

// No weave in the book has this one's lift.
fn open_own_pattern() -> BrowserTab {
  tab = open_page()
  tab.click("Row 1 raises frame 3")
  expect text_of(tab, "#lift") == "294"
  tab
}

fn lifts_in_book(tab: BrowserTab) -> List<Text> {
  book_titles(tab).map(title => {
    load(tab, title)
    text_of(tab, "#lift")
  })
}

test "links that are opened in other tabs don't cost the player their own pattern" {
  tab = open_own_pattern()
  open_page("/?course=orchard&pattern=g1r2-b1b2").close()
  open_page("/?course=orchard&pattern=r1g2-b1b2").close()
  expect text_of(tab, "#lift") == "216" and lifts_in_book(tab).has("294")
}

test "nor does a weave from the book, after a reload" {
  tab = open_own_pattern()
  load(tab, "Plain weave")
  tab.reload()
  expect lifts_in_book(tab).has("294")
}
