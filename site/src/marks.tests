import test_tabs { BrowserTab, css }
import ./helpers { fly_to_end, load, open_page }

with test_tabs

// All that a flight leaves on the page: lost threads, open crossings, their key and the notes.
fn traces(tab: BrowserTab) -> List<Text> { tab.texts(css(".spool.lost, .weak, .hint.key, .note")) }

fn open_thorn_valley() -> BrowserTab {
  tab = open_page()
  tab.click(css("[role=tab]", showing: "Thorn Valley"))
  tab
}

test "Undo to an unrelated pattern of the same size shows nothing of the flight, until Redo" {
  tab = open_thorn_valley()
  load(tab, "Peacock's eye")
  fly_to_end(tab)
  left_by_peacock = traces(tab)
  expect tab.count(css(".spool.lost")) > 0
  tab.click("Undo")
  expect traces(tab) == [] and not tab.is_visible("Notes from the last flight")
  tab.click("Row 1 raises frame 1")
  tab.click("Undo")
  expect traces(tab) == []
  load(tab, "Peacock's eye")
  fly_to_end(tab)
  tab.click("Undo")
  tab.click("Redo")
  expect traces(tab) == left_by_peacock
}

test "a mend's marks don't show on the pattern from before it, or on another mend of that" {
  tab = open_page()
  tab.click("Row 1 raises frame 6")
  fly_to_end(tab)
  expect tab.count(css(".spool.lost")) == 4
  tab.click("Undo")
  expect traces(tab) == []
  tab.click("Row 1 raises frame 5")
  expect traces(tab) == []
}

test "the marks stay through mends that are undone and redone, even one from before the flight" {
  tab = open_page()
  tab.click("Row 1 raises frame 3")
  tab.click("Undo")
  fly_to_end(tab)
  left = traces(tab)
  expect tab.count(css(".spool.lost")) == 4
  tab.click("Redo")
  expect traces(tab) == left and tab.is_visible("Notes from the last flight")
  tab.click("Thread 1 on frame 2")
  tab.click("Thread 1: Red")
  tab.click("Undo")
  expect traces(tab) == left
}

test "a pattern that another tab puts on this loom has no marks" {
  (first, second) = (open_thorn_valley(), open_thorn_valley())
  fly_to_end(first)
  expect first.count(css(".spool.lost")) > 0
  load(second, "Peacock's eye")
  expect traces(first) == []
  first.click("Row 1 raises frame 1")
  expect traces(first) == []
}

test "another tab's work on another course leaves the marks on a mended pattern" {
  first = open_page()
  fly_to_end(first)
  left = traces(first)
  first.click("Row 1 raises frame 3")
  load(open_thorn_valley(), "Satin")
  expect traces(first) == left and first.count(css(".spool.lost")) == 4
}
