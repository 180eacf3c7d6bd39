import test_tabs { BrowserTab, css, wait }
import ./helpers {
  awards_on_card, fly_to_end, inspect_stop, is_pressed, load, open_course, open_page, outcome,
  squares_with, text_of, traces,
}

with test_tabs

fn open_thorn_valley() -> BrowserTab {
  tab = open_page()
  open_course(tab, "Thorn Valley")
  tab
}

test "Undo to an unrelated pattern of the same size shows nothing of the flight, until Redo" {
  tab = open_thorn_valley()
  load(tab, "Peacock's eye")
  fly_to_end(tab)
  left_by_peacock = traces(tab)
  expect tab.count(css(".spool.lost")) > 0
  tab.click("Undo")
  expect traces(tab) == [] and not tab.is_visible("Notes from the last flight")
  tab.click("Row 1 raises frame 1")
  tab.click("Undo")
  expect traces(tab) == []
  load(tab, "Peacock's eye")
  expect traces(tab) == left_by_peacock
  tab.click("Undo")
  tab.click("Redo")
  expect traces(tab) == left_by_peacock
}

test "a mend's marks don't show on the pattern from before it, or on another mend of that" {
  tab = open_page()
  tab.click("Row 1 raises frame 6")
  fly_to_end(tab)
  expect tab.count(css(".spool.lost")) == 4
  tab.click("Undo")
  expect traces(tab) == []
  tab.click("Row 1 raises frame 5")
  expect traces(tab) == []
}

test "the marks stay through mends that are undone and redone, even one from before the flight" {
  tab = open_page()
  tab.click("Row 1 raises frame 3")
  tab.click("Undo")
  fly_to_end(tab)
  left = traces(tab)
  expect tab.count(css(".spool.lost")) == 4
  tab.click("Redo")
  expect traces(tab) == left and tab.is_visible("Notes from the last flight")
  tab.click("Thread 1 on frame 2")
  tab.click("Thread 1: Red")
  tab.click("Undo")
  expect traces(tab) == left
}

test "a pattern that another tab puts on this loom has no marks" {
  (first, second) = (open_thorn_valley(), open_thorn_valley())
  fly_to_end(first)
  expect first.count(css(".spool.lost")) > 0
  load(second, "Peacock's eye")
  expect traces(first) == []
  first.click("Row 1 raises frame 1")
  expect traces(first) == []
}

test "another tab's work on another course leaves the marks on a mended pattern" {
  first = open_page()
  fly_to_end(first)
  left = traces(first)
  first.click("Row 1 raises frame 3")
  load(open_thorn_valley(), "Satin")
  expect traces(first) == left and first.count(css(".spool.lost")) == 4
}

test "rows are marked as threads are, and a rewind takes back what hasn't happened yet" {
  // Thread 3 is never raised, and is all that catches row 3.
  tab = open_page("/?course=tour&pattern=g1g2r3-b1b2b12")
  fly_to_end(tab)
  expect tab.is_visible("Thread 3: Red, 8 of 8 pulled free")
  expect tab.is_visible("Row 3: Blue, 12 of 12 pulled free")
  tab.type("Time in the flight", "4.6")
  expect tab.texts(css(".spool.lost, .toll")) == ["3", "−8"]
  tab.type("Time in the flight", "4")
  expect traces(tab) == []
}

// Flies Orchard Hop's first carpet, and returns its outcome.
fn fly_into_the_wall(tab: BrowserTab) -> List<Text> {
  fly_to_end(tab)
  expect text_of(tab, "#summary") == "Hit the wall with only 216 lift. Lost 8 threads."
  expect text_of(tab, "#lift, #lost") == "216 | 8" and tab.count(css(".spool.lost")) == 4
  outcome(tab)
}

test "a load hides the last flight, Undo brings it back, and Redo hides it again" {
  tab = open_page()
  flown = fly_into_the_wall(tab)
  load(tab, "Twill")
  expect outcome(tab) == ["324", "0"]
  tab.click("Undo")
  expect outcome(tab) == flown
  tab.click("Redo")
  expect outcome(tab) == ["324", "0"]
}

test "loading the pattern that flew brings its flight back, until another course is opened" {
  tab = open_page()
  flown = fly_into_the_wall(tab)
  load(tab, "Twill")
  load(tab, "Coin chain")
  expect outcome(tab) == flown
  open_course(tab, "Thorn Valley")
  open_course(tab, "Orchard Hop")
  expect outcome(tab) == ["324", "0"]
}

test "a new flight replaces the one that a load hid" {
  tab = open_page()
  _ = fly_into_the_wall(tab)
  load(tab, "Twill")
  fly_to_end(tab)
  tab.click("Undo")
  expect outcome(tab) == ["324", "0"] and text_of(tab, ".stepper") == "8 threads | 8 rows"
}

test "the best and what was set aside hide a flight and bring it back, as weaves do" {
  tab = open_page()
  tab.click("Row 1 raises frame 3")
  fly_to_end(tab)
  (flown, left) = (outcome(tab), traces(tab))
  expect tab.count(css(".spool.lost")) > 0
  tab.click("Row 1 raises frame 6")
  load(tab, "Your best on this course")
  expect outcome(tab) == flown

  // This is the mend, but it now comes from the book.
  load(tab, "Set aside 1 (8 × 8)")
  expect traces(tab) == []
  load(tab, "Set aside 2 (8 × 8)")
  expect outcome(tab) == flown
  for _ in 0..3 { tab.click("Undo") }
  expect traces(tab) == left and is_pressed(tab, "Row 1 raises frame 6")
}

test "a flight that's hidden in mid-air waits, and wins nothing meanwhile" {
  set_time_limit(120s)
  tab = open_page()
  load(tab, "Twill")
  tab.click("Weave and fly")
  tab.type("Time in the flight", "17")
  tab.click("Resume")
  load(tab, "Plain weave")
  wait(5s)
  tab.press("e")
  expect outcome(tab) == ["216", "0"] and tab.count(css(".awards .won")) == 0
  tab.click("Undo")
  expect tab.is_visible("Pause") and text_of(tab, ".result") == ""
  wait(5s)
  expect awards_on_card(tab) == 2 and tab.count(css(".awards .won")) == 2
}

fn marked_spools(tab: BrowserTab) -> Text { text_of(tab, ".spool.lost") }

test "marks slide with their threads, through other mends, and come back with them" {
  set_time_limit(120s)
  tab = open_page()
  flown = fly_into_the_wall(tab)
  notes = text_of(tab, ".note")
  tab.click("Slide left")
  expect marked_spools(tab) == "1 | 2 | 5 | 6" and text_of(tab, ".note") == notes
  expect text_of(tab, "#slid").starts_with("The marks have slid with their threads.")
  for label in ["Row 1 raises frame 6", "Slide forward", "Slide left"] { tab.click(label) }
  expect marked_spools(tab) == "1 | 4 | 5 | 8"
  expect squares_with(tab, ".opened")
    == [(1, 3), (4, 3), (1, 4), (4, 4), (5, 7), (8, 7), (5, 8), (8, 8)]
  tab.click("Add a thread")
  expect marked_spools(tab) == "" and text_of(tab, "#slid") == ""
  for label in ["Remove a thread", "Slide right", "Slide right"] { tab.click(label) }
  expect marked_spools(tab) == "2 | 3 | 6 | 7" and text_of(tab, "#slid") != ""
  tab.click("Slide back")
  expect text_of(tab, "#slid") == "" and text_of(tab, ".result") == ""
  tab.click("Row 1 raises frame 6")
  expect outcome(tab) == flown
  for _ in 0..3 { tab.click("Undo") }
  expect marked_spools(tab) == "1 | 2 | 5 | 6"
  fly_to_end(tab)
  expect text_of(tab, "#slid") == ""
}

test "an inspected stop's rows and stretches slide too" {
  set_time_limit(120s)
  tab = open_thorn_valley()
  fly_to_end(tab)
  inspect_stop(tab, 4)
  kinds = [".opened", " .along-warp.underside", " .along-weft.underside"]
  before = kinds.map(kind => squares_with(tab, kind))
  rows = ".spool.lost:not(.warp)"
  expect text_of(tab, rows) == "4 | 6 | 7 | 9"
  tab.click("Slide right")
  tab.click("Slide back")
  for i, kind in kinds {
    moved = before[i].map(((thread, row)) => (thread % 12 + 1, row % 12 + 1))
    expect not moved.is_empty() and squares_with(tab, kind).sorted() == moved.sorted()
  }

  expect text_of(tab, rows) == "5 | 7 | 8 | 10"
}

test "a slide onto the very pattern that flew shows its marks as they were" {
  // The halves of this repeat are alike, but the gusts take different numbers of their copies.
  tab = open_page("/?course=strait&pattern=g1r3g1r3-b23b12b13b12b13b1")
  fly_to_end(tab)
  flown = outcome(tab)
  expect text_of(tab, ".toll.warp") == "−1 | −2 | −2 | −1"
  tab.click("Slide left")
  expect text_of(tab, ".toll.warp") == "−2 | −2 | −1 | −1"
  tab.click("Slide left")
  expect outcome(tab) == flown and text_of(tab, "#slid") == ""
}

type Move = mend | load | fly | undo | redo

// The model gives each pattern a number, and a mend's is its count. A version lists the patterns
// that it was mended from, and then its own.
const lanterns = -1
const peacock = -2

const session: List<Move> = [
  :fly, :mend, :mend, :fly, :undo, :undo, :fly, :redo, :redo, :load, :fly, :fly, :undo, :mend,
  :undo, :redo, :fly, :load, :undo, :load, :mend, :load, :load, :fly, :mend, :undo, :undo, :redo,
  :mend, :undo, :undo, :undo, :redo, :redo, :undo, :fly, :mend, :load, :mend, :undo, :undo, :redo,
  :load, :load,
]

test "through a long session, the marks show just when a plain model says" {
  set_time_limit(240s)
  tab = open_thorn_valley()
  var versions: List<List<Int>> = [[lanterns]], at = 0
  var flown: Int? = none, left = List<Text>(), mends = 0
  for move in session {
    match move {
      :mend => {
        // No square is clicked twice, so no mend comes back to an earlier pattern.
        mends += 1
        tab.click("Row {mends} raises frame 1")
        versions = versions[..at + 1] + [versions[at] + [mends]]
        at += 1
      }
      :load => {
        other = if versions[at].has(peacock) { lanterns } else { peacock }
        load(tab, if other == lanterns { "Lanterns" } else { "Peacock's eye" })
        versions.truncate(at + 1)
        versions.push([other])
        at += 1
      }
      :fly => {
        tab.click(css("#fly"))
        tab.click("Skip to the end")
        flown = versions[at].last()
        left = traces(tab)
        expect tab.count(css(".spool.lost")) > 0
      }
      :undo => {
        tab.click("Undo")
        at -= 1
      }
      :redo => {
        tab.click("Redo")
        at += 1
      }
    }

    is_related = flown is some(number) and versions[at].has(number)
    expect traces(tab) == if is_related { left } else { [] }
  }
}
