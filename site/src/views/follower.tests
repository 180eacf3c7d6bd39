import random
import test_tabs { BrowserTab, css, wait }
import ../helpers {
  color_at, fly_first_carpet, fly_to_end, inspect_stop, load, open_course, open_page, text_of,
}
import ../rules/book { Weave }
import ../rules/pattern { Direction, Way }

with test_tabs

fn follow(tab: BrowserTab, option: Str) { tab.type("Follow a thread", option) }
fn followed(tab: BrowserTab) -> Text { text_of(tab, "#account h3") }
fn lines(tab: BrowserTab) -> List<Text> { tab.texts(css("#account p")) }

test "an account is there before a flight, and keeps up with the replay but not the inspection" {
  set_time_limit(120s)
  tab = open_page()
  open_course(tab, "Thorn Valley")
  follow(tab, "Row 29")
  whole: List<Text> = [
    "8 catches as woven.",
    "Stop 4, Thorns: 4 gone to opened crossings, 0 to lost threads. Held with 4 left.",
    "Stop 5, Crows: 2 gone to opened crossings, 0 to lost threads. Pulled free with 2 left.",
  ]

  expect followed(tab) == "Carpet row 29, woven from row 5" and lines(tab) == whole[..1]
  fly_to_end(tab)
  expect lines(tab) == whole
  inspect_stop(tab, 2)
  expect lines(tab) == whole
  tab.type("Time in the flight", "13.5")
  expect lines(tab) == whole[..2]
  tab.click("Put down")
  expect followed(tab) == "" and lines(tab) == [] and tab.value("Follow a thread") == ""
}

test "a thread that holds has lines only for the stops that cost it catches" {
  tab = fly_first_carpet("Orchard Hop")
  follow(tab, "Row 4")
  expect lines(tab) == [
    "12 catches as woven.",
    "Stop 3, Crows: 0 gone to opened crossings, 4 to lost threads. Held with 8 left.",
    "Stop 5, Crows: 0 gone to opened crossings, 4 to lost threads. Held with 4 left.",
  ]
  follow(tab, "Thread 18")
  expect followed(tab) == "Carpet thread 18, woven from thread 2"
  expect lines(tab) == ["9 catches as woven."]
}

test "a thread that was never caught pulls free at take-off" {
  tab = open_page("/?course=orchard&pattern=g1r3g1r3-b12b13b12b1b12b3")
  fly_to_end(tab)
  follow(tab, "Row 2")
  expect lines(tab) == [
    "0 catches as woven.",
    "Stop 1, Take-off: 0 gone to opened crossings, 0 to lost threads. Pulled free with 0 left.",
  ]
}

test "an account's lines stay, hide and return with the marks, and its thread is kept" {
  set_time_limit(120s)
  tab = fly_first_carpet("Orchard Hop")
  follow(tab, "Thread 10")
  tab.click("Row 4 raises frame 2")
  mended: List<Text> = [
    "9 catches as flown, and 18 as woven now.",
    "Stop 5, Crows: 7 gone to opened crossings, 0 to lost threads. Pulled free with 2 left.",
  ]

  expect lines(tab) == mended
  load(tab, "Twill")
  expect lines(tab) == ["18 catches as woven."]
  tab.click("Undo")
  expect lines(tab) == mended
  tab.click("Add a row")
  expect lines(tab) == ["16 catches as woven."]
  tab.click("Undo")
  expect lines(tab) == mended
  fly_to_end(tab)
  expect followed(tab) == "Carpet thread 10, woven from thread 2"
  expect lines(tab)[0] == "18 catches as woven."
  tab.click("Add a thread")
  expect followed(tab) == "Carpet thread 10, woven from thread 1"
}

test "another course ends both the inspection and the following" {
  tab = fly_first_carpet("Orchard Hop")
  inspect_stop(tab, 3)
  follow(tab, "Row 1")
  open_course(tab, "Orchard Hop")
  expect tab.count(css("#inspection, #account h3, .followed")) == 3
  open_course(tab, "Thorn Valley")
  open_course(tab, "Orchard Hop")
  expect tab.count(css("#inspection, #account h3, .followed")) == 0
}

// Whether the ring runs along the right of this column of the screen.
fn is_ringed(tab: BrowserTab, column: Int) -> Bool {
  color_at(tab, column, 20, aside: 0.55) == (166, 255, 77)
}

fn is_lit_on_loom(tab: BrowserTab, square: Str) -> Bool {
  (ring, box) = (tab.bounding_box(css(".followed")), tab.bounding_box(square))
  (x, y) = (box.x + box.width / 2.0, box.y + box.height / 2.0)
  ring.x < x < ring.x + ring.width and ring.y < y < ring.y + ring.height
}

test "the thread is lit on either face of the carpet, and its source on the loom" {
  set_time_limit(120s)
  tab = open_page()
  load(tab, "Twill")
  follow(tab, "Thread 1")
  expect is_ringed(tab, 0) and not is_ringed(tab, 4) and not is_ringed(tab, 23)
  tab.click("Turn over")
  expect is_ringed(tab, 23) and not is_ringed(tab, 0)
  squares = ["Thread 2: Red", "Thread 2 over row 4", "Thread 4 over row 3", "Row 3: Blue"]
  follow(tab, "Thread 6")
  expect squares.map(it => is_lit_on_loom(tab, it)) == [true, true, false, false]
  follow(tab, "Row 35")
  expect squares.map(it => is_lit_on_loom(tab, it)) == [false, false, true, true]
}

test "the keys reach all 60 threads, and typing a name is no shortcut" {
  tab = open_page()
  tab.click("Weave and fly")
  tab.click("Pause")
  expect tab.count(css("#followed option")) == 1 + 60
  tab.press_in("Follow a thread", "down")
  expect followed(tab) == "Carpet thread 1, woven from thread 1"
  tab.press("end")
  expect followed(tab) == "Carpet row 36, woven from row 4"
  tab.press("home")
  expect followed(tab) == ""
  for key in ["t", "h", "r", "e"] { tab.press(key) }
  expect tab.is_visible("Resume")
}

// Columns count from the left of the screen, and may be out in the margin, as may rows.
fn pixel_of(tab: BrowserTab, column: Int, row: Int) -> (F64, F64) {
  scale = tab.bounding_box(css(".carpet canvas")).width / 26.0
  ((F64(column) + 1.5) * scale, (F64(row) + 3.5) * scale)
}

fn click_carpet(tab: BrowserTab, column: Int, row: Int) -> Text {
  (x, y) = pixel_of(tab, column, row)
  tab.point_at(css(".carpet canvas"), x, y)
  tab.pointer_down()
  tab.pointer_up()
  tab.value("Follow a thread")
}

test "a click follows the thread that shows, then the other, and a margin gives its own" {
  tab = open_page()
  load(tab, "Twill")
  expect [0, 0, 0].map(x => click_carpet(tab, x, 0)) == ["Thread 1", "Row 1", "Thread 1"]
  expect click_carpet(tab, 3, 4) == "Row 5"
  expect [-1, 36].map(y => click_carpet(tab, 3, y)) == ["Thread 4", "Thread 4"]
  expect click_carpet(tab, -1, 0) == "Row 1" and click_carpet(tab, 24, 35) == "Row 36"
  expect click_carpet(tab, -1, -1) == "Row 36"
  tab.click("Turn over")
  expect click_carpet(tab, 0, 0) == "Thread 24" and click_carpet(tab, 23, -1) == "Thread 1"
}

test "on a phone, a tap on a lost thread's dashed line follows it" {
  tab = fly_first_carpet("Orchard Hop")
  tab.resize(360, 740)
  tab.tap("Turn over")
  (x, y) = pixel_of(tab, 23 - 2, 10)
  tab.finger_down(css(".carpet canvas"), x, y)
  tab.finger_up()
  expect followed(tab) == "Carpet thread 3, woven from thread 3"
  expect not tab.overflows_horizontally(css("html"))
}

fn mark(name: Str) -> Text { "{name}: follow the first to go" }

test "a mark follows the copy that went at the inspected stop, and changes no yarn" {
  tab = fly_first_carpet("Orchard Hop")
  inspect_stop(tab, 5)
  tab.click(mark("−1 on thread 2"))
  expect followed(tab) == "Carpet thread 10, woven from thread 2"
  expect lines(tab) == [
    "9 catches as woven.",
    "Stop 5, Crows: 7 gone to opened crossings, 0 to lost threads. Pulled free with 2 left.",
  ]
  expect tab.is_disabled("Undo")
  tab.click("Thread 2: Red, 1 of 3 pulled free")
  expect tab.is_visible("Thread 2: Magic, 1 of 3 pulled free")
  tab.click(mark("−1 on thread 3"))
  expect followed(tab) == "Carpet thread 11, woven from thread 3"
}

test "a mark follows the first of its copies to go, and the frontmost in a tie" {
  set_time_limit(120s)
  tab = fly_first_carpet("Grand Tour")
  tab.click(mark("−3 on row 3"))
  expect followed(tab) == "Carpet row 3, woven from row 3"
  expect lines(tab) == [
    "5 catches as woven.",
    "Stop 3, Gust: 0 gone to opened crossings, 1 to lost threads. Held with 4 left.",
    "Stop 7, Gust: 0 gone to opened crossings, 1 to lost threads. Pulled free with 3 left.",
  ]
  open_course(tab, "Thorn Valley")
  load(tab, "Satin")
  fly_to_end(tab)
  tab.click(mark("−6 on row 2"))
  expect followed(tab) == "Carpet row 26, woven from row 2"
  expect text_of(tab, "#account .freed strong") == "Stop 2, Thorns:"
  inspect_stop(tab, 4)
  tab.click(mark("−4 on row 2"))
  expect followed(tab) == "Carpet row 2, woven from row 2"
}

test "the arrow keys reach a mark from its spool" {
  tab = fly_first_carpet("Thorn Valley")
  tab.press_in("Thread 1: Magic", "up")
  expect tab.is_focused("Thread 1: Magic")
  for key in ["right", "up", "up", "enter"] { tab.press(key) }
  expect followed(tab) == "Carpet thread 14, woven from thread 2"
  tab.focus("Row 3: Blue")
  for key in ["down", "left", "down", "enter", "right"] { tab.press(key) }
  expect followed(tab) == "Carpet row 29, woven from row 5"
  expect tab.is_focused("Row 5: Green, 1 of 3 pulled free") and tab.is_disabled("Undo")
}

test "on a phone, a mark can be tapped, and the loom leads to the account" {
  tab = fly_first_carpet("Thorn Valley")
  tab.resize(360, 640)
  tab.tap(mark("−1 on row 5"))
  tab.tap("See its account")
  wait(600ms)
  box = tab.bounding_box(css("#account"))
  expect box.y > 0.0 and box.y + box.height < 641.0 and tab.is_disabled("Undo")
}

test "after a slide, a mark follows its own thread, and an account tells that thread's flight" {
  set_time_limit(120s)
  tab = fly_first_carpet("Orchard Hop")
  freed = "Stop 3, Crows: 7 gone to opened crossings, 0 to lost threads. Pulled free with 2 left."
  tab.click("Slide left")
  tab.press_in("Thread 2: Magic, 2 of 3 pulled free", "up")
  tab.press("enter")
  expect followed(tab) == "Carpet thread 2, woven from thread 2"
  expect is_lit_on_loom(tab, "Thread 2 on frame 1") and is_ringed(tab, 1)
  expect lines(tab)
    == ["It flew as carpet thread 3.", "9 catches as flown, and 9 as woven now.", freed]
  follow(tab, "Thread 3")
  expect lines(tab) == ["It flew as carpet thread 4.", "18 catches as flown, and 18 as woven now."]
  tab.click("Slide left")
  expect followed(tab) == "Carpet thread 3, woven from thread 3"
  tab.click(mark("−2 on thread 8"))
  expect followed(tab) == "Carpet thread 8, woven from thread 8"
  expect lines(tab)
    == ["It flew as carpet thread 2.", "9 catches as flown, and 9 as woven now.", freed]
}

test "after a slide, a row's account tells its own flight, unless no such copy flew" {
  tab = fly_first_carpet("Orchard Hop")
  tab.click("Slide forward")
  follow(tab, "Row 1")
  expect lines(tab)[..2] == ["It flew as carpet row 2.", "6 catches as flown, and 6 as woven now."]
  follow(tab, "Row 36")
  expect lines(tab) == ["12 catches as woven."]
}

test "a mark whose place has slid off the carpet follows its thread's last copy" {
  set_time_limit(120s)
  tab = open_page("/?course=strait&pattern={Weave.trellis.code}")
  fly_to_end(tab)
  tab.click("Slide right")
  tab.click(mark("−1 on thread 4"))
  expect followed(tab) == "Carpet thread 24, woven from thread 4"
  expect lines(tab)[0] == "It flew as carpet thread 23."
  expect text_of(tab, "#account .freed strong") == "Stop 6, Gust:"
  expect text_of(tab, "#account .freed").ends_with("Pulled free with 0 left.")
  tab.click(mark("−1 on thread 5"))
  expect followed(tab) == "Carpet thread 15, woven from thread 5"
  expect lines(tab) == [
    "It flew as carpet thread 14.",
    "14 catches as flown, and 14 as woven now.",
    "Stop 4, Gust: 1 gone to opened crossings, 0 to lost threads. Held with 13 left.",
  ]
  follow(tab, "Thread 21")
  expect lines(tab) == ["7 catches as woven."]
}

test "after a slide, a row's mark follows the copy that went at the inspected stop, or else first" {
  set_time_limit(120s)
  tab = fly_first_carpet("Thorn Valley")
  inspect_stop(tab, 4)
  tab.click("Slide back")
  tab.click(mark("−1 on row 5"))
  expect followed(tab) == "Carpet row 29, woven from row 5"
  expect lines(tab)[..2] == ["It flew as carpet row 28.", "8 catches as flown, and 8 as woven now."]
  expect text_of(tab, "#account strong") == "Stop 2, Thorns: | Stop 4, Thorns:"
  expect lines(tab)[2].ends_with("Held with 4 left.")
  expect lines(tab)[3].ends_with("Pulled free with 0 left.")
  expect text_of(tab, "#inspection strong") == "Stop 4, Thorns:"

  tab.click("Whole flight")
  tab.click(mark("−1 on row 1"))
  expect followed(tab) == "Carpet row 25, woven from row 1"
  expect lines(tab)[0] == "It flew as carpet row 36."
  expect text_of(tab, "#account .freed strong") == "Stop 2, Thorns:"
  expect text_of(tab, "#account .freed").ends_with("Pulled free with 0 left.")
}

test "a slid thread's account tells of no flight while the repeat has another size" {
  tab = fly_first_carpet("Orchard Hop")
  tab.click("Slide left")
  follow(tab, "Thread 2")
  tab.click("Remove a row")
  expect lines(tab) == ["10 catches as woven."]
  tab.click("Undo")
  expect lines(tab) == [
    "It flew as carpet thread 3.",
    "9 catches as flown, and 9 as woven now.",
    "Stop 3, Crows: 7 gone to opened crossings, 0 to lost threads. Pulled free with 2 left.",
  ]
}

// The model ties a label to each thread of the repeat, which is its number in the flight.
fn slide_labels(edit labels: List<Int>, direction: Direction) {
  last = labels.size - 1
  (from, to) = if direction is :left | :forward { (0, last) } else { (last, 0) }
  label = labels.remove(from)
  labels.insert(to, label)
}

// Neither side of this repeat goes evenly into the carpet, and it loses both threads and rows.
const uneven = "g1g2r3r4r5g6r5-b2345b1234b1236b1256w1456w3456w1456"

test "however it has slid, each mark leads to its own thread, and each account is of its own" {
  set_time_limit(240s)
  (way, seed) = (each(Way.all), each(1, 2))
  var rng = random.new(seed)
  (name, noun, count) = if way == :warp { ("Thread", "thread", 24) } else { ("Row", "row", 36) }
  tab = open_page("/?course=tour&pattern={uneven}")
  fly_to_end(tab)
  in_flight = List.filled_by(count, i => {
    follow(tab, "{name} {i + 1}")
    lines(tab)
  })

  // The slides are too few to go right round.
  var labels = List.filled_by(7, i => Int(i))
  direction = Direction.all.filter(it => it.way == way)[seed % 2]
  for _ in 0..=rng.below(6) {
    tab.click("Slide {direction.name}")
    slide_labels(edit labels, direction)
  }

  for i in 0..count {
    follow(tab, "{name} {i + 1}")
    flown = i / 7 * 7 + labels[i % 7]
    told = lines(tab)
    if in_flight.get(flown) is some(then) {
      expect told[0] == "It flew as carpet {noun} {flown + 1}." and told[2..] == then[1..]
      expect told[1].starts_with(then[0].replace("woven.", "flown"))
    } else {
      expect told.size == 1 and told[0].ends_with(" as woven.")
    }
  }

  marked = tab.texts(css(if way == :warp { ".lost.warp" } else { ".lost:not(.warp)" }))
  expect not marked.is_empty()
  for number in marked {
    tab.click(css(".toll[aria-label*='{noun} {number}:']"))
    expect followed(tab).ends_with("woven from {noun} {number}")
  }
}
