import test_tabs { BrowserTab, css, wait }
import ./helpers {
  blue, color_at, fly_first_carpet, fly_to_end, gold, inspect_button, inspect_stop, load,
  open_course, open_page, pink, squares_with, text_of,
}

with test_tabs

fn offered(tab: BrowserTab) -> List<Int> {
  List.filled_by(10, i => Int(i) + 1).filter(stop => tab.count(inspect_button(stop)) == 1)
}

fn caption(tab: BrowserTab) -> Text { text_of(tab, "#inspection") }
fn dots(tab: BrowserTab) -> Int { tab.count(css(".opened")) }
fn face_shown(tab: BrowserTab) -> Text { text_of(tab, ".sides strong") }

fn marked_rows(tab: BrowserTab) -> Text {
  expect tab.count(css(".spool.warp.lost")) == 0
  tab.texts(css(".spool.lost, .toll")).join(" ")
}

// The columns of the screen that have the hazard's outline just to their left.
fn outlined(tab: BrowserTab) -> List<Int> {
  [0, 8, 17, 23].filter(column => color_at(tab, column, 1, aside: -0.75) == (255, 154, 60))
}

// What looking closer must leave alone.
fn replay(tab: BrowserTab) -> List<Text> {
  tab.texts(css(".gauges, .log, .result, #fly")) + [tab.value("Time in the flight")]
}

test "each of Thorn Valley's stops shows its own damage, and leaves the replay alone" {
  set_time_limit(120s)
  tab = fly_first_carpet("Thorn Valley")
  expect offered(tab) == [2, 4, 5] and text_of(tab, "#lift, #lost") == "289 | 7"
  flown = replay(tab)

  inspect_stop(tab, 2)
  expect caption(tab) == "Stop 2, Thorns: 64 crossings opened, 1 thread lost"
  expect dots(tab) == 36 and marked_rows(tab) == "12 −1" and replay(tab) == flown

  inspect_stop(tab, 4)
  expect caption(tab) == "Stop 4, Thorns: 66 crossings opened, 4 threads lost"
  expect dots(tab) == 44 and marked_rows(tab) == "4 −1 6 −1 7 −1 9 −1"
  expect face_shown(tab) == "Underside" and outlined(tab) == [0] and replay(tab) == flown

  inspect_stop(tab, 5)
  expect caption(tab) == "Stop 5, Crows: 13 crossings opened, 2 threads lost"
  expect dots(tab) == 10 and face_shown(tab) == "Top" and outlined(tab) == [8]
  expect replay(tab) == flown

  tab.click("Whole flight")
  expect dots(tab) == 55 and caption(tab) == "" and outlined(tab) == [] and replay(tab) == flown
}

test "the flat carpet is as it reached the stop, with that stop's marks alone" {
  set_time_limit(120s)

  // Carpet row 36 is blue, and lies under the gold of carpet thread 2 until it goes at stop 2.
  tab = fly_first_carpet("Thorn Valley")
  inspect_stop(tab, 4)
  expect color_at(tab, 23 - 1, 35) == gold and color_at(tab, 23 - 1, 23) == blue

  // In the orchard, stop 3 takes the gold of carpet thread 3, and stop 5 that of carpet thread 11.
  open_course(tab, "Orchard Hop")
  fly_to_end(tab)
  inspect_stop(tab, 3)
  expect color_at(tab, 2, 1, aside: 0.2) == gold
  expect color_at(tab, 2, 19) == pink and color_at(tab, 10, 19) != pink
  inspect_stop(tab, 5)
  expect color_at(tab, 2, 1, aside: 0.2) == blue and color_at(tab, 10, 1, aside: 0.2) == gold
  expect color_at(tab, 2, 19) != pink and color_at(tab, 10, 19) == pink
}

test "a stop can be inspected once it has finished, until a rewind to before that" {
  tab = fly_first_carpet("Thorn Valley")
  inspect_stop(tab, 4)
  tab.click("Watch stop 2: Thorns")
  expect caption(tab) == "" and offered(tab) == []
  tab.click("Skip to the end")
  expect caption(tab) == "" and dots(tab) == 55

  // At stop 4 the thorns strike at 11.7 seconds, the threads go at 12.1, and it's over at 12.5.
  inspect_stop(tab, 4)
  tab.type("Time in the flight", "12.6")
  expect dots(tab) == 44 and offered(tab) == [2, 4]
  tab.type("Time in the flight", "12.4")
  expect caption(tab) == "" and offered(tab) == [2]
}

test "the replay plays on while a stop is inspected, and a second press ends the inspection" {
  set_time_limit(120s)
  tab = fly_first_carpet("Orchard Hop")
  tab.click("Watch stop 5: Crows")
  inspect_stop(tab, 3)
  wait(2500ms)
  expect tab.is_visible("Pause") and text_of(tab, "#lost") == "8"
  expect caption(tab).starts_with("Stop 3")
  inspect_stop(tab, 3)
  expect caption(tab) == ""
}

test "take-off can be inspected, and has no outline" {
  tab = open_page("/?course=orchard&pattern=g1r3g1r3-b12b13b12b1b12b3")
  fly_to_end(tab)
  expect offered(tab) == [1]
  tab.click("Turn over")
  inspect_stop(tab, 1)
  expect caption(tab) == "Stop 1, Take-off: 0 crossings opened, 6 threads lost"
  expect outlined(tab) == [] and dots(tab) == 0 and face_shown(tab) == "Underside"
  expect tab.count(css(".stretch")) == 0
}

// The rows in which one thread of the loom has a mark.
fn rows_with(tab: BrowserTab, thread: Int, mark: Str) -> List<Int> {
  squares_with(tab, mark).filter(it => it.0 == thread).map(it => it.1)
}

const white = (255, 255, 255)
const pale_blue = (69, 214, 255)

test "each stretch is drawn along its length, and wraps around the repeat" {
  set_time_limit(120s)
  tab = fly_first_carpet("Orchard Hop")
  expect tab.count(css(".stretch")) == 0
  inspect_stop(tab, 3)
  expect caption(tab) == "Stop 3, Crows: 32 crossings opened, 4 threads lost"
  expect rows_with(tab, 3, " .along-warp.top") == [1, 2, 3, 6, 7, 8]
  expect rows_with(tab, 3, ".opened") == [4, 5] and tab.count(css(".along-weft, .underside")) == 0
  expect tab.is_visible("Thread 3 over row 6, thread snagged on top")
  expect [1, 5, 6, 11, 12, 13, 14, 19, 20, 21, 22, 27, 28, 29, 30, 35, 36].filter(
    row => color_at(tab, 2, row - 1) == white
  ) == [6, 11, 14, 19, 22, 27, 30, 35]

  // A mend leaves them on the loom alone.
  tab.click("Row 4 raises frame 2")
  expect rows_with(tab, 3, " .stretch").size == 6 and color_at(tab, 2, 5) == gold
}

test "stretches on top and underneath look different" {
  set_time_limit(120s)

  // This edge is over for three rows, and then under for three. The first puff opens all but
  // rows 2 and 5, so the second takes stretches on both faces that run through the others.
  tab = open_page("/?course=strait&pattern=r1g2r3g2r3g2-b12b13b12b3b2b3")
  fly_to_end(tab)
  inspect_stop(tab, 2)
  expect rows_with(tab, 1, " .top") == [1, 2, 3, 4, 6]
  expect rows_with(tab, 1, " .underside") == [1, 3, 4, 5, 6]

  // On the carpet that edge has a dot at each crossing, so look at a dash and a gap of the thorns'.
  open_course(tab, "Thorn Valley")
  fly_to_end(tab)
  inspect_stop(tab, 4)
  expect color_at(tab, 2, 0, aside: -0.2) == pale_blue and color_at(tab, 2, 0) == (26, 15, 34)
}

test "a gust's puffs are counted together, and its edge is outlined" {
  tab = fly_first_carpet("Windy Strait")
  inspect_stop(tab, 2)
  expect caption(tab) == "Stop 2, Gust: 22 crossings opened, 7 threads lost"
  expect outlined(tab) == [0]
  expect [1, 2, 3].filter(thread => rows_with(tab, thread, " .stretch") != []) == [1, 2]
}

fn stop_shown(tab: BrowserTab) -> List<Text> {
  tab.texts(css("#inspection, .spool.lost, .toll, .opened, .stretch"))
}

test "a stop's damage stays, hides and returns with the marks, until a new flight" {
  set_time_limit(120s)
  tab = fly_first_carpet("Orchard Hop")
  inspect_stop(tab, 5)
  shown = stop_shown(tab)
  tab.click("Row 4 raises frame 2")
  expect stop_shown(tab) == shown and offered(tab) == [3, 5]
  expect outlined(tab) == [8] and color_at(tab, 2, 1) == gold and color_at(tab, 10, 20) != pink
  load(tab, "Twill")
  expect stop_shown(tab) == [] and outlined(tab) == [] and offered(tab) == []
  tab.click("Undo")
  expect stop_shown(tab) == shown
  tab.click("Add a row")
  expect stop_shown(tab) == [] and outlined(tab) == [] and offered(tab) == []
  tab.click("Undo")
  expect stop_shown(tab) == shown
  fly_to_end(tab)
  expect caption(tab) == "" and tab.is_visible("Last flight:")
}

test "on a phone, inspecting a stop brings the carpet and its caption into view" {
  tab = fly_first_carpet("Thorn Valley")
  tab.resize(360, 640)
  inspect_stop(tab, 5)
  wait(600ms)
  expect tab.bounding_box(css("#inspection")).y > -1.0
  expect not tab.overflows_horizontally(css("html"))
}

fn kept(tab: BrowserTab) -> List<Text> {
  saved = tab.stored_keys(:local).map(key => tab.stored(:local, key) else "")
  replay(tab) + saved + tab.texts(css(".awards .won"))
}

test "looking closer changes no pattern, no step of Undo, no flight and no award" {
  set_time_limit(120s)
  tab = open_page()
  tab.click("Row 1 raises frame 3")
  fly_to_end(tab)
  tab.click("Row 4 raises frame 2")
  tab.click("Undo")
  before = kept(tab)
  expect tab.count(css(".awards .won")) == 1
  looks: List<Text> = [
    "Turn over",
    inspect_button(3),
    css(".carpet canvas"),
    "−1 on thread 2: follow the first to go",
    "See its account",
    inspect_button(5),
    "Whole flight",
    "Put down",
  ]

  for target in looks {
    tab.click(target)
    expect kept(tab) == before and tab.is_enabled("Redo")
  }

  tab.click("Undo")
  expect tab.is_disabled("Undo")
}
