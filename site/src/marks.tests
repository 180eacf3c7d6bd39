import test_tabs { BrowserTab, css }
import ./helpers { fly_to_end, load, open_page }

with test_tabs

// All that a flight leaves on the page: lost threads, open crossings, their key and the notes.
fn traces(tab: BrowserTab) -> List<Text> { tab.texts(css(".spool.lost, .weak, .hint.key, .note")) }

fn open_thorn_valley() -> BrowserTab {
  tab = open_page()
  tab.click(css("[role=tab]", showing: "Thorn Valley"))
  tab
}

test "Undo to an unrelated pattern of the same size shows nothing of the flight, until Redo" {
  tab = open_thorn_valley()
  load(tab, "Peacock's eye")
  fly_to_end(tab)
  left_by_peacock = traces(tab)
  expect tab.count(css(".spool.lost")) > 0
  tab.click("Undo")
  expect traces(tab) == [] and not tab.is_visible("Notes from the last flight")
  tab.click("Row 1 raises frame 1")
  tab.click("Undo")
  expect traces(tab) == []
  load(tab, "Peacock's eye")
  fly_to_end(tab)
  tab.click("Undo")
  tab.click("Redo")
  expect traces(tab) == left_by_peacock
}

test "a mend's marks don't show on the pattern from before it, or on another mend of that" {
  tab = open_page()
  tab.click("Row 1 raises frame 6")
  fly_to_end(tab)
  expect tab.count(css(".spool.lost")) == 4
  tab.click("Undo")
  expect traces(tab) == []
  tab.click("Row 1 raises frame 5")
  expect traces(tab) == []
}

test "the marks stay through mends that are undone and redone, even one from before the flight" {
  tab = open_page()
  tab.click("Row 1 raises frame 3")
  tab.click("Undo")
  fly_to_end(tab)
  left = traces(tab)
  expect tab.count(css(".spool.lost")) == 4
  tab.click("Redo")
  expect traces(tab) == left and tab.is_visible("Notes from the last flight")
  tab.click("Thread 1 on frame 2")
  tab.click("Thread 1: Red")
  tab.click("Undo")
  expect traces(tab) == left
}

test "a pattern that another tab puts on this loom has no marks" {
  (first, second) = (open_thorn_valley(), open_thorn_valley())
  fly_to_end(first)
  expect first.count(css(".spool.lost")) > 0
  load(second, "Peacock's eye")
  expect traces(first) == []
  first.click("Row 1 raises frame 1")
  expect traces(first) == []
}

test "another tab's work on another course leaves the marks on a mended pattern" {
  first = open_page()
  fly_to_end(first)
  left = traces(first)
  first.click("Row 1 raises frame 3")
  load(open_thorn_valley(), "Satin")
  expect traces(first) == left and first.count(css(".spool.lost")) == 4
}

test "rows are marked as threads are, and a rewind takes back what hasn't happened yet" {
  // Thread 3 is never raised, and is all that catches row 3.
  tab = open_page("/?course=tour&pattern=g1g2r3-b1b2b12")
  fly_to_end(tab)
  expect tab.is_visible("Thread 3: Red, 8 of 8 pulled free")
  expect tab.is_visible("Row 3: Blue, 12 of 12 pulled free")
  tab.type("Time in the flight", "4.6")
  expect tab.texts(css(".spool.lost")) == ["3 −8"]
  tab.type("Time in the flight", "4")
  expect traces(tab) == []
}

type Move = mend | load | fly | undo | redo

// The model gives each pattern a number, and a mend's is its count. A version lists the patterns
// that it was mended from, and then its own.
const lanterns = -1
const peacock = -2

const session: List<Move> = [
  :fly, :mend, :mend, :fly, :undo, :undo, :fly, :redo, :redo, :load, :fly, :fly, :undo, :mend,
  :undo, :redo, :fly, :load, :undo, :load, :mend, :load, :load, :fly, :mend, :undo, :undo, :redo,
  :mend, :undo, :undo, :undo, :redo, :redo, :undo,
]

test "through a long session, the marks show just when a plain model says" {
  set_time_limit(240s)
  tab = open_thorn_valley()
  var versions: List<List<Int>> = [[lanterns]], at = 0
  var flown: Int? = none, left = List<Text>(), mends = 0
  for move in session {
    match move {
      :mend => {
        // No square is clicked twice, so no mend comes back to an earlier pattern.
        mends += 1
        tab.click("Row {mends} raises frame 1")
        versions = versions[..at + 1] + [versions[at] + [mends]]
        at += 1
      }
      :load => {
        other = if versions[at].has(peacock) { lanterns } else { peacock }
        load(tab, if other == lanterns { "Lanterns" } else { "Peacock's eye" })
        versions.truncate(at + 1)
        versions.push([other])
        at += 1
        flown = none
      }
      :fly => {
        tab.click(css("#fly"))
        tab.click("Skip to the end")
        flown = versions[at].last()
        left = traces(tab)
        expect tab.count(css(".spool.lost")) > 0
      }
      :undo => {
        tab.click("Undo")
        at -= 1
      }
      :redo => {
        tab.click("Redo")
        at += 1
      }
    }

    is_related = flown is some(number) and versions[at].has(number)
    expect traces(tab) == if is_related { left } else { [] }
  }
}
