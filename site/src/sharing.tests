import test_tabs { css, open_tab }
import ./helpers { load, open_page, text_of }

with test_tabs

test "a copied link opens the same carpet on the same course, in another browser" {
  tab = open_page()
  tab.click(css("[role=tab]", showing: "Grand Tour"))
  load(tab, "Plain weave")
  tab.click("Share")
  (_, query) = (tab.copied() else "").cut('?')
  friend = open_tab("/?{query else ""}", browser: "friend")
  expect text_of(friend, "#lift, #spool") == "216 | 432 of 576"
}

test "a link can be undone, and isn't opened again by a reload" {
  tab = open_page("/?course=orchard&pattern=g1r2-b1b2")
  expect text_of(tab, "#lift") == "216"
  tab.click("Undo")
  tab.reload()
  expect text_of(tab, "#lift") == "324"
}

test "a broken link says so, and leaves the loom alone" {
  tab = open_page("/?course=tour&pattern=g1r9-b1")
  expect tab.is_visible("That link doesn't hold a pattern that fits this loom.")
  expect text_of(tab, "#lift, #spool") == "324 | 432 of 432"
}
