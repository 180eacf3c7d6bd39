import test_tabs { BrowserTab, css, wait }
import ./helpers { blue, color_at, fly_to_end, gold, load, open_course, open_page, pink, text_of }

with test_tabs

fn fly_first_carpet(course: Str) -> BrowserTab {
  tab = open_page()
  open_course(tab, course)
  fly_to_end(tab)
  tab
}

// Stops count from 1 here, as they do on the page.
fn inspect_button(stop: Int) -> Text { css(".log li:nth-child({stop}) .inspect") }
fn inspect_stop(tab: BrowserTab, stop: Int) { tab.click(inspect_button(stop)) }

fn offered(tab: BrowserTab) -> List<Int> {
  List.filled_by(10, i => Int(i) + 1).filter(stop => tab.count(inspect_button(stop)) == 1)
}

fn caption(tab: BrowserTab) -> Text { text_of(tab, "#inspection") }
fn dots(tab: BrowserTab) -> Int { tab.count(css(".weak")) }
fn face_shown(tab: BrowserTab) -> Text { text_of(tab, ".sides strong") }

fn marked_rows(tab: BrowserTab) -> List<Text> {
  expect tab.count(css(".spool.warp.lost")) == 0
  tab.texts(css(".spool.lost"))
}

// The columns of the screen that have the hazard's outline just to their left.
fn outlined(tab: BrowserTab) -> List<Int> {
  [0, 8, 17, 23].filter(column => color_at(tab, column, 1, aside: -0.75) == (255, 154, 60))
}

// What looking closer must leave alone.
fn replay(tab: BrowserTab) -> List<Text> {
  tab.texts(css(".gauges, .log, .result, #fly")) + [tab.value("Time in the flight")]
}

test "each of Thorn Valley's stops shows its own damage, and leaves the replay alone" {
  set_time_limit(120s)
  tab = fly_first_carpet("Thorn Valley")
  expect offered(tab) == [2, 4, 5] and text_of(tab, "#lift, #lost") == "289 | 7"
  flown = replay(tab)

  inspect_stop(tab, 2)
  expect caption(tab) == "Stop 2, Thorns: 64 crossings opened, 1 thread lost"
  expect dots(tab) == 36 and marked_rows(tab) == ["12 −1"] and replay(tab) == flown

  inspect_stop(tab, 4)
  expect caption(tab) == "Stop 4, Thorns: 66 crossings opened, 4 threads lost"
  expect dots(tab) == 44 and marked_rows(tab) == ["4 −1", "6 −1", "7 −1", "9 −1"]
  expect face_shown(tab) == "Underside" and outlined(tab) == [0] and replay(tab) == flown

  inspect_stop(tab, 5)
  expect caption(tab) == "Stop 5, Crows: 13 crossings opened, 2 threads lost"
  expect dots(tab) == 10 and face_shown(tab) == "Top" and outlined(tab) == [8]
  expect replay(tab) == flown

  tab.click("Whole flight")
  expect dots(tab) == 55 and caption(tab) == "" and outlined(tab) == [] and replay(tab) == flown
}

test "the flat carpet is as it reached the stop, with that stop's marks alone" {
  // Carpet row 36 is blue, and lies under the gold of carpet thread 2 until it goes at stop 2.
  tab = fly_first_carpet("Thorn Valley")
  inspect_stop(tab, 4)
  expect color_at(tab, 23 - 1, 35) == gold and color_at(tab, 23 - 1, 23) == blue

  // In the orchard, stop 3 takes the gold of carpet thread 3, and stop 5 that of carpet thread 11.
  open_course(tab, "Orchard Hop")
  fly_to_end(tab)
  inspect_stop(tab, 3)
  expect color_at(tab, 2, 1, aside: 0.2) == gold
  expect color_at(tab, 2, 19) == pink and color_at(tab, 10, 19) != pink
  inspect_stop(tab, 5)
  expect color_at(tab, 2, 1, aside: 0.2) == blue and color_at(tab, 10, 1, aside: 0.2) == gold
  expect color_at(tab, 2, 19) != pink and color_at(tab, 10, 19) == pink
}

test "a stop can be inspected once it has finished, until a rewind to before that" {
  tab = fly_first_carpet("Thorn Valley")
  inspect_stop(tab, 4)
  tab.click("Watch stop 2: Thorns")
  expect caption(tab) == "" and offered(tab) == []
  tab.click("Skip to the end")
  expect caption(tab) == "" and dots(tab) == 55

  // At stop 4 the thorns strike at 11.7 seconds, the threads go at 12.1, and it's over at 12.5.
  inspect_stop(tab, 4)
  tab.type("Time in the flight", "12.6")
  expect dots(tab) == 44 and offered(tab) == [2, 4]
  tab.type("Time in the flight", "12.4")
  expect caption(tab) == "" and offered(tab) == [2]
}

test "the replay plays on while a stop is inspected, and a second press ends the inspection" {
  tab = fly_first_carpet("Orchard Hop")
  tab.click("Watch stop 5: Crows")
  inspect_stop(tab, 3)
  wait(2500ms)
  expect tab.is_visible("Pause") and text_of(tab, "#lost") == "8"
  expect caption(tab).starts_with("Stop 3")
  inspect_stop(tab, 3)
  expect caption(tab) == ""
}

test "take-off can be inspected, and has no outline" {
  tab = open_page("/?course=orchard&pattern=g1r3g1r3-b12b13b12b1b12b3")
  fly_to_end(tab)
  expect offered(tab) == [1]
  tab.click("Turn over")
  inspect_stop(tab, 1)
  expect caption(tab) == "Stop 1, Take-off: 0 crossings opened, 6 threads lost"
  expect outlined(tab) == [] and dots(tab) == 0 and face_shown(tab) == "Underside"
}

test "a gust's puffs are counted together, and its edge is outlined" {
  tab = fly_first_carpet("Windy Strait")
  inspect_stop(tab, 2)
  expect caption(tab) == "Stop 2, Gust: 22 crossings opened, 7 threads lost"
  expect outlined(tab) == [0]
}

fn stop_shown(tab: BrowserTab) -> List<Text> { tab.texts(css("#inspection, .spool.lost, .weak")) }

test "a stop's damage stays, hides and returns with the marks, until a new flight" {
  set_time_limit(120s)
  tab = fly_first_carpet("Orchard Hop")
  inspect_stop(tab, 5)
  shown = stop_shown(tab)
  tab.click("Row 4 raises frame 2")
  expect stop_shown(tab) == shown and offered(tab) == [3, 5]
  expect outlined(tab) == [8] and color_at(tab, 2, 1) == gold and color_at(tab, 10, 20) != pink
  load(tab, "Twill")
  expect stop_shown(tab) == [] and outlined(tab) == [] and offered(tab) == []
  tab.click("Undo")
  expect stop_shown(tab) == shown
  tab.click("Add a row")
  expect stop_shown(tab) == [] and outlined(tab) == [] and offered(tab) == []
  tab.click("Undo")
  expect stop_shown(tab) == shown
  fly_to_end(tab)
  expect caption(tab) == "" and tab.is_visible("Last flight:")
}

test "on a phone, inspecting a stop brings the carpet and its caption into view" {
  tab = fly_first_carpet("Thorn Valley")
  tab.resize(360, 640)
  inspect_stop(tab, 5)
  wait(600ms)
  expect tab.bounding_box(css("#inspection")).y > -1.0
  expect not tab.overflows_horizontally(css("html"))
}
