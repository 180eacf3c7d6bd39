import test_tabs { css, role }
import ./helpers { fly_to_end, load, open_page, text_of }

with test_tabs

test "each course keeps its own pattern, through a reload" {
  tab = open_page()
  load(tab, "Plain weave")
  tab.click(css("[role=tab]", showing: "Needle Bazaar"))
  expect text_of(tab, "#lift, #spool") == "259 | 360 of 360" and tab.is_disabled("Undo")
  load(tab, "Twill")
  tab.reload()
  expect text_of(tab, "#lift, #spool") == "324 | 432 of 360"
  tab.click(css("[role=tab]", showing: "Orchard Hop"))
  expect text_of(tab, "#lift") == "216"
}

test "a flight is left behind with its course, even if the next has the same pattern" {
  tab = open_page()
  load(tab, "Lanterns")
  fly_to_end(tab)
  expect tab.count(css(".note")) > 0
  tab.click(css("[role=tab]", showing: "Thorn Valley"))
  expect tab.count(css(".note")) == 0 and tab.is_visible("Weave and fly")
}

test "another tab's change shows here, and can't be undone from here" {
  (first, second) = (open_page(), open_page())
  load(first, "Satin")
  expect first.is_enabled("Undo")
  load(second, "Plain weave")
  expect text_of(first, "#lift") == "216" and first.is_disabled("Undo")
}

test "Undo outlasts a look at another course" {
  tab = open_page()
  tab.click("Remove a row")
  tab.click(css("[role=tab]", showing: "Thorn Valley"))
  tab.click(css("[role=tab]", showing: "Orchard Hop"))
  tab.click("Undo")
  expect text_of(tab, ".stepper") == "8 threads | 8 rows"
}

test "Undo outlasts another tab's work on another course" {
  (first, second) = (open_page(), open_page())
  first.click("Remove a row")
  second.click(css("[role=tab]", showing: "Thorn Valley"))
  load(second, "Satin")
  first.click("Undo")
  expect text_of(first, ".stepper") == "8 threads | 8 rows"
}

test "a saved pattern that makes no sense gives way to the starter" {
  tab = open_page()
  tab.store(:local, "looms", `{"patterns":{"orchard":"g9-b"}}`)
  tab.store(:local, "course", `"moon"`)
  tab.reload()
  expect text_of(tab, "#lift") == "324"
}

test "the loom still works when nothing can be saved" {
  tab = open_page()
  tab.set_storage_full(true)
  load(tab, "Plain weave")
  tab.click("Thread 2: Red")
  expect text_of(tab, "#lift") == "324" and tab.is_visible("Thread 2: Magic")
}
