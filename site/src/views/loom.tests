import test_tabs { css, open_tab }
import ../helpers { is_pressed, load, text_of }

with test_tabs

test "the first carpet shows three quarters of its magic yarn, and is level" {
  tab = open_tab("/")
  expect text_of(tab, "#lift, #tilt") == "324 | Level"
}

test "a click on a crossing moves every thread on its frame" {
  tab = open_tab("/")
  load(tab, "Plain weave")
  expect text_of(tab, "#lift") == "216"
  tab.click("Thread 4 over row 1")
  expect is_pressed(tab, "Row 1 raises frame 2") and is_pressed(tab, "Thread 2 over row 1")
  expect not is_pressed(tab, "Thread 4 over row 3")

  // Thread 4 is magic, and that crossing comes 6 times across and 9 times along.
  expect text_of(tab, "#lift") == "{216 + 6 * 9}"
}

test "a thread is on one frame at a time" {
  tab = open_tab("/")
  load(tab, "Plain weave")
  tab.click("Thread 1 on frame 5")
  expect is_pressed(tab, "Thread 1 on frame 5") and not is_pressed(tab, "Thread 1 on frame 1")
  expect text_of(tab, "#lift, #tilt") == "108 | 3°, left low"
}

test "a spool takes the chosen yarn" {
  tab = open_tab("/")
  load(tab, "Plain weave")
  tab.click("Green yarn")
  tab.click("Thread 4: Magic")
  expect tab.is_visible("Thread 4: Green") and text_of(tab, "#tilt") == "3°, right low"
  tab.click("Magic yarn")
  tab.click("Row 2: Blue")
  expect text_of(tab, "#lift") == "{108 + 9 * 12}"
}

test "the repeat stops at its smallest and largest" {
  tab = open_tab("/")
  for _ in 0..4 { tab.click("Add a thread") }
  for _ in 0..6 { tab.click("Remove a row") }
  expect tab.is_disabled("Add a thread") and tab.is_disabled("Remove a row")
  expect text_of(tab, ".stepper") == "12 threads | 2 rows"
  expect tab.count(css(".crossing")) == 24
}

test "Undo takes back a whole pattern, and skips a click that changed nothing" {
  tab = open_tab("/")
  expect tab.is_disabled("Undo")
  load(tab, "Plain weave")
  tab.click("Thread 1 on frame 1")
  tab.click("Undo")
  expect text_of(tab, "#lift") == "324" and tab.is_disabled("Undo")
  tab.click("Redo")
  expect text_of(tab, "#lift") == "216"
}

test "the arrow keys move about the draft, which keeps a tab stop when it shrinks" {
  tab = open_tab("/")
  tab.focus("Row 8 raises frame 1")
  for key in ["down", "right", "space"] { tab.press(key) }
  expect tab.is_focused("Row 8 raises frame 2") and is_pressed(tab, "Row 8 raises frame 2")
  tab.click("Remove a row")
  expect tab.count(css(`.square[tabindex="0"]`)) == 1
}

test "the last of many patterns that were set aside can be reached on a phone" {
  tab = open_tab("/")
  tab.resize(360, 740)
  codes = List.filled(59, `"g1r2-b1b2"`) + [`"g1r2g1-b1b2"`]
  tab.store(:local, "looms", `{"replaced":{"orchard":[` + codes.join(",") + "]\}\}")
  tab.click("Pattern book")
  tab.press("end")
  last = tab.bounding_box("Set aside 60 (3 × 2)")
  expect last.y >= 0.0 and last.y + last.height <= 740.0
  tab.press("enter")
  expect text_of(tab, ".stepper") == "3 threads | 2 rows"
}
