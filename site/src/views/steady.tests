// What's pressed on the loom stays under the pointer or the finger.
import random
import test_tabs { BrowserTab, css, open_blank_tab, wait }
import ../helpers { fly_to_end, saved_code }
import ../rules/course { Course }
import ../story

with test_tabs

data Screen { width: Int, height: Int, is_touched: Bool = false }

const laptop = Screen { width: 1366, height: 768 }
const tablet = Screen { width: 820, height: 1180, is_touched: true }
const phone = Screen { width: 390, height: 844, is_touched: true }

const screens: List<Screen> = [
  Screen { width: 1280, height: 1000 },
  laptop,
  Screen { width: 1920, height: 1080 },
  tablet,
  phone,
]

fn open_on(screen: Screen) -> BrowserTab {
  tab = open_blank_tab()
  if screen.is_touched { tab.add_touch_screen() }
  tab.resize(screen.width, screen.height)
  tab.visit("/")
  tab.set_frame_rate(1)
  tab
}

fn middle_of(tab: BrowserTab, target: Str) -> (F64, F64) {
  box = tab.bounding_box(target)
  (box.x + box.width / 2.0, box.y + box.height / 2.0)
}

// Every press is at the point of the screen where the first was, whatever has come to be there.
fn press(tab: BrowserTab, screen: Screen, target: Str, times: Int) {
  tab.hover(target)
  (x, y) = middle_of(tab, target)
  for _ in 0..times {
    page = tab.bounding_box(css("main"))
    if screen.is_touched {
      tab.finger_down(css("main"), x - page.x, y - page.y)
      tab.finger_up()
    } else {
      tab.point_at(css("main"), x - page.x, y - page.y)
      tab.pointer_down()
      tab.pointer_up()
    }

    wait(600ms)
  }
}

fn undo_all(tab: BrowserTab) -> Int {
  var steps = 0
  while tab.is_enabled("Undo") {
    tab.click("Undo")
    steps += 1
  }

  steps
}

test "presses in one place remove or add a row each" {
  set_time_limit(120s)
  screen = screens[each(0..screens.size)]
  tab = open_on(screen)
  press(tab, screen, "Remove a row", 3)
  expect saved_code(tab) == "r1r2g3g4g4g3r2r1-b134b234b123j124j124"
  expect undo_all(tab) == 3
  press(tab, screen, "Add a row", 2)
  expect saved_code(tab) == "r1r2g3g4g4g3r2r1-b134b234b123j124j124b123b234b134b134b134"
}

test "presses in one place remove or add a thread each, from 2 to 12" {
  set_time_limit(120s)
  screen = screens[each(0..screens.size)]
  tab = open_on(screen)
  rows = "b134b234b123j124j124b123b234b134"
  press(tab, screen, "Remove a thread", 7)
  expect saved_code(tab) == "r1r2-{rows}"
  press(tab, screen, "Add a thread", 10)
  expect saved_code(tab) == "r1r2{"r1".repeat(10)}-{rows}"
  expect undo_all(tab) == 6 + 10
}

test "two taps in one place after a flight turn a crossing over and back" {
  set_time_limit(120s)
  screen = each(tablet, phone)
  tab = open_on(screen)
  fly_to_end(tab)
  square = "Thread 3 over row 2"
  if screen == phone {
    tab.scroll_by(css("#sky"), 0.0, middle_of(tab, square).1 - 422.0)
    wait(200ms)
  }

  card = tab.bounding_box(css(".result"))
  expect card.y + card.height > 0.0
  press(tab, screen, square, 2)
  expect saved_code(tab) == "r1r2g3g4g4g3r2r1-b134b234b123j124j124b123b234b134"
  expect tab.is_visible("It fluttered down")
  tab.click("Undo")
  expect not tab.is_visible("It fluttered down")
  expect undo_all(tab) == 1
}

// A page that's scrolled to its end has nowhere to go if it gets shorter, so `is_scrolled` takes it
// as far down as leaves the target in sight.
fn aim_at(tab: BrowserTab, target: Str, is_scrolled: Bool) {
  tab.hover(target)
  tab.scroll_by(target, 0.0, if is_scrolled { tab.bounding_box(target).y - 20.0 } else { -5000.0 })
  wait(200ms)
  tab.hover(target)
}

fn expect_steady(tab: BrowserTab, screen: Screen, target: Str) {
  before = middle_of(tab, target)
  if screen.is_touched { tab.tap(target) } else { tab.click(target) }
  expect (target, middle_of(tab, target)) == (target, before)
}

const layouts: List<Screen> = screens + [Screen { width: 320, height: 640, is_touched: true }]

test "each size button stays where it's pressed, at every size" {
  set_time_limit(240s)
  screen = layouts[each(0..layouts.size)]
  tab = open_on(screen)
  for (button, is_scrolled) in [
    ("Add a row", false),
    ("Add a thread", true),
    ("Remove a row", true),
    ("Remove a thread", false),
  ] {
    aim_at(tab, button, is_scrolled)
    while tab.is_enabled(button) { expect_steady(tab, screen, button) }
  }
}

// With the spools, Undo and Redo, these are every kind of control that changes the pattern.
const controls: List<Text> = [
  "Remove a thread", "Add a thread", "Remove a row", "Add a row", "Slide left", "Slide right",
  "Slide forward", "Slide back", "Thread 2 on frame 5", "Thread 2 over row 2",
  "Row 1 raises frame 3",
]

test "whatever is pressed on the loom stays where it is" {
  set_time_limit(240s)
  seed = each(0..layouts.size)
  (screen, tab) = (layouts[seed], open_on(layouts[seed]))
  var rng = random.new(seed), targets = controls.map(it => css("[aria-label^='{it}']"))
  targets += [css("#square-1-0"), css("#square-0-7")]
  rng.shuffle(edit targets)
  for target in targets + ["Undo", "Redo"] {
    aim_at(tab, target, rng.below(2) == 0)
    expect_steady(tab, screen, target)
  }
}

test "whatever is pressed first on the loom after a flight stays where it is" {
  set_time_limit(240s)
  screen = each(laptop, tablet, phone)
  var rng = random.new(screen.width)
  tab = open_on(screen)
  fly_to_end(tab)
  for control in controls {
    target = css("[aria-label^='{control}']")
    aim_at(tab, target, rng.below(2) == 0)
    expect_steady(tab, screen, target)
    tab.press("ctrl+z")
    expect tab.is_visible("It fluttered down")
  }
}

// How far down the page the draft is, however that's scrolled.
fn depth_of_draft(tab: BrowserTab) -> Int {
  depth = tab.bounding_box(css(".paper")).y - tab.bounding_box(css("main")).y
  depth.round().to_int() else panic("a box is finite")
}

// Takes each step, which has to bring up its words and leave the draft where it was.
fn expect_level(tab: BrowserTab, steps: [(Str, Str)]) {
  before = depth_of_draft(tab)
  for (button, words) in steps {
    tab.click(button)
    expect tab.has_text(css(".stage"), words)
    expect (button, depth_of_draft(tab)) == (button, before)
  }
}

test "nothing that comes and goes above the loom moves it, on any course, at any width" {
  set_time_limit(240s)
  course = each(Course.all)
  var rng = random.new(Int(course))
  (warning, briefing) = ("and the spool holds", story.briefing(course))
  for width in [320 + rng.below(200), 520 + rng.below(380), 900 + rng.below(200)] {
    tab = open_blank_tab(browser: "{width}")
    tab.resize(width, 800)

    // Magic in one of this pattern's rows takes it over every course's spool.
    tab.visit("/?course={course.name}&pattern=g1r2r1-b1b2")
    tab.set_frame_rate(1)
    expect_level(tab, [("Row 1: Blue", warning), ("Undo", briefing)])
    tab.click("Weave and fly")
    expect_level(tab, [
      ("Slide left", briefing),
      ("Undo", "Pause"),
      ("Skip to the end", "Come home"),
      ("Redo", briefing),
      ("Row 1: Blue", warning),
      ("Undo", briefing),
      ("Undo", "Come home"),
      ("Undo", briefing),
    ])
    tab.close()
  }
}
