import test_tabs { BrowserTab, TestColor, css, wait }
import ../helpers { load, open_course, open_page }

with test_tabs

// `x` is in the picture's units, and the height is in units of lift.
fn sky_color_at(tab: BrowserTab, x: F64, lift: F64) -> TestColor {
  scale = tab.bounding_box(css("#sky")).height / 340.0
  tab.color_at(css("#sky"), x * scale, (312.0 - lift * 0.42) * scale)
}

// Looks for blue yarn, which nothing else in the orchard is like. The near edge of the carpet is
// its lowest part.
fn has_carpet_at(tab: BrowserTab, lift: F64, x: F64 = 200.0) -> Bool {
  wait(400ms)
  List
    .filled_by(12, i => sky_color_at(tab, x + F64(i) * 2.0, lift))
    .any(color => color.b > color.r + 40 and color.b > color.g + 40)
}

test "the carpet hovers as high as its lift" {
  tab = open_page()
  load(tab, "Plain weave")
  expect has_carpet_at(tab, 216.0 + 25.0) and not has_carpet_at(tab, 216.0 - 25.0)
  tab.click("Thread 2: Red")
  expect has_carpet_at(tab, 324.0 + 25.0) and not has_carpet_at(tab, 324.0 - 25.0)
}

test "a wall is as high as the lift that it needs" {
  tab = open_page()
  wait(400ms)
  face = TestColor { r: 213, g: 154, b: 120, a: 255 }
  expect sky_color_at(tab, 417.0, 230.0 - 7.0) == face
    and sky_color_at(tab, 417.0, 230.0 + 7.0) != face
}

test "a carpet that has unraveled is gone from the sky" {
  tab = open_page("/?pattern=b1b2-r12r12")
  tab.resize(1280, 720)
  tab.click("Weave and fly")
  tab.type("Time in the flight", "4.4")
  expect has_carpet_at(tab, 170.0, x: 440.0)
  tab.click("Skip to the end")
  expect not has_carpet_at(tab, 170.0, x: 440.0)
}

// Counts the pale pixels along a line of the sky. All three numbers are in pixels of the screen.
fn pale_pixels(tab: BrowserTab, from: Int, to: Int, y: F64) -> Int {
  List
    .filled_by(to - from, i => tab.color_at(css("#sky"), F64(from + i), y))
    .count(it => it.g > 150)
}

test "on a phone, Grand Tour's preview ends in a whole label" {
  set_time_limit(120s)
  tab = open_page()
  tab.resize(390, 740)
  open_course(tab, "Grand Tour")
  wait(400ms)
  expect pale_pixels(tab, 295, 315, 202.0) > 0 and pale_pixels(tab, 350, 370, 202.0) == 0
}

test "Grand Tour's crows stand out against the night" {
  set_time_limit(120s)
  tab = open_page()
  tab.set_reduced_motion(true)
  open_course(tab, "Grand Tour")
  wait(400ms)
  expect pale_pixels(tab, 575, 605, 33.0) > 5
}
