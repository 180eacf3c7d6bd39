import test_tabs { wait }
import ../helpers { open_page, text_of }

with test_tabs

test "the gauges read the first carpet, with a stretch that runs across two repeats" {
  tab = open_page()
  expect text_of(tab, ".gauges dd") == "324 | Level | 432 of 432 | 0 | 6 | 6 | 4 | 4 | 4"
}

test "a flight plays to its end, and the gauges follow it" {
  set_time_limit(120s)
  tab = open_page()
  tab.click("Weave and fly")
  wait(8s)
  expect text_of(tab, "#lift, #lost") == "324 | 0"
  wait(13s)
  expect text_of(tab, "#lift, #lost") == "216 | 8"
  expect tab.is_visible("Fly again") and tab.is_disabled("Skip to the end")
}

test "a flight can be paused, rewound and resumed" {
  tab = open_page()
  tab.click("Weave and fly")
  tab.click("Skip to the end")
  tab.type("Time in the flight", "5")
  wait(6s)
  expect text_of(tab, "#lift") == "324" and tab.value("Time in the flight") == "5"
  tab.click("Resume")
  wait(1s)
  tab.click("Pause")
  paused_at = tab.value("Time in the flight")
  wait(1s)
  expect paused_at != "5" and tab.value("Time in the flight") == paused_at
}

test "changing the pattern in mid-air ends the flight, and Undo brings it back" {
  set_time_limit(120s)
  tab = open_page()
  tab.click("Weave and fly")
  wait(1s)
  tab.click("Row 1 raises frame 3")
  wait(12s)
  expect tab.is_visible("Weave and fly") and text_of(tab, "#lift, #lost") == "{324 - 6 * 5} | 0"
  tab.click("Undo")
  expect tab.is_visible("Pause") and text_of(tab, "#lift") == "324"
}

test "a pattern that needs more magic yarn than the spool holds can't be flown" {
  tab = open_page()
  tab.click("Row 1: Blue")
  expect tab.is_disabled("Weave and fly") and text_of(tab, "#spool") == "{432 + 5 * 24} of 432"
  expect text_of(tab, ".controls p").starts_with("This takes 552 magic yarn")
  tab.click("Undo")
  expect tab.is_enabled("Weave and fly")
}

test "each face and edge has its own gauge" {
  // Thread 1 is up for five rows, thread 3 is down for three, and row 1 goes under two threads.
  tab = open_page("/?pattern=g1r2r3-b12b1b13b1b12b2b3")
  expect text_of(tab, "#stretches dt, #stretches dd")
    == "On top | 5 | Underneath | 3 | Left edge | 5 | Right edge | 3 | Front edge | 2"
}

test "magic toward the front leaves the back low" {
  tab = open_page("/?pattern=r1r2-g1b2b1b2b1b2b1b2b1b2b1b2")
  expect text_of(tab, "#tilt") == "2°, back low"
}
