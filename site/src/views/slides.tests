import test_tabs { BrowserTab, css, open_blank_tab, open_tab }
import ../helpers {
  awards_on_card, blue, book_titles, color_at, fly_to_end, gold, green, load, open_course,
  open_page, outcome, red, saved_code, text_of,
}

with test_tabs

const first_carpet = "r1r2g3g4g4g3r2r1-b134b234b123j124j124b123b234b134"

test "each slide is a step for Undo, is saved and shared, and sets nothing aside" {
  tab = open_page()
  titles = book_titles(tab)
  tab.click("Slide left")
  expect saved_code(tab) == "r2g3g4g4g3r2r1r1-b134b234b123j124j124b123b234b134"
  expect text_of(tab, "#lift, #tilt") == "324 | 6°, right low"
  tab.click("Slide forward")
  slid = "r2g3g4g4g3r2r1r1-b234b123j124j124b123b234b134b134"
  expect saved_code(tab) == slid and text_of(tab, "#lift") == "318"
  for _ in 0..2 { tab.click("Undo") }
  expect saved_code(tab) == first_carpet and text_of(tab, "#tilt") == "Level"
  expect tab.is_disabled("Undo")
  for _ in 0..2 { tab.click("Redo") }
  tab.reload()
  expect text_of(tab, "#lift") == "318" and book_titles(tab) == titles
  tab.click("Share")
  expect (tab.copied() else "").ends_with("?course=orchard&pattern={slid}")
}

test "a slide's left and right are the loom's while the carpet is turned over" {
  tab = open_page()
  tab.click("Turn over")
  tab.click("Slide right")
  expect saved_code(tab) == "r1r1r2g3g4g4g3r2-b134b234b123j124j124b123b234b134"
  expect text_of(tab, "#tilt, .sides strong") == "Underside | 6°, left low"
  tab.click("Slide left")
  tab.click("Slide back")
  expect saved_code(tab) == "r1r2g3g4g4g3r2r1-b134b134b234b123j124j124b123b234"
  expect text_of(tab, "#lift") == "330"
}

test "the carpet shows the slid weave, and the spools still count from 1" {
  tab = open_page()
  load(tab, "Twill")
  tab.click("Slide left")
  expect [0, 1, 2, 3].map(column => color_at(tab, column, 0)) == [red, green, blue, gold]
  expect text_of(tab, ".spool.warp") == "1 | 2 | 3 | 4" and tab.is_visible("Thread 1: Red")
}

test "eight slides by the keys go right round, in eight steps" {
  tab = open_page()
  tab.focus("Add a row")
  tab.press("tab")
  expect tab.is_focused("Slide left")
  for i in 0..8 {
    tab.press(if i % 2 == 0 { "enter" } else { "space" })
  }

  expect saved_code(tab) == first_carpet
  for _ in 0..8 {
    expect tab.is_enabled("Undo")
    tab.press("ctrl+z")
  }

  expect tab.is_disabled("Undo") and saved_code(tab) == first_carpet
}

test "a followed thread keeps its place, and has the catches of what's woven there now" {
  tab = open_page()
  tab.type("Follow a thread", "Thread 3")
  title = "Carpet thread 3, woven from thread 3"
  expect text_of(tab, "#account > *") == "{title} | 9 catches as woven."
  tab.click("Slide left")
  expect text_of(tab, "#account > *") == "{title} | 18 catches as woven."
}

test "a slid pattern flies as the same one does when it's set by hand" {
  set_time_limit(120s)
  tab = open_page()
  tab.click("Slide left")
  fly_to_end(tab)
  expect text_of(tab, "#summary") == "Hit the wall with only 216 lift. Lost 8 threads."
  expect text_of(tab, ".spool.lost, .toll") == "1 | −2 | 2 | −2 | 5 | −2 | 6 | −2"

  by_hand = open_tab("/", browser: "another")
  by_hand.set_frame_rate(5)
  for (thread, frame) in [(1, 2), (2, 3), (3, 4), (5, 3), (6, 2), (7, 1)] {
    by_hand.click("Thread {thread} on frame {frame}")
  }

  for label in ["Thread 2: Red", "Red yarn", "Thread 6: Magic"] { by_hand.click(label) }
  fly_to_end(by_hand)
  expect saved_code(by_hand) == saved_code(tab) and outcome(by_hand) == outcome(tab)
  expect text_of(by_hand, ".gauges") == text_of(tab, ".gauges")
}

test "a slide can take a loose thread off the edge, and win the strait" {
  tab = open_page("/?course=strait&pattern=g1g1r3r2-b23b12b13b12b13b1")
  gauges = "#tilt, #stretches div:nth-child(3) > *"
  expect text_of(tab, gauges) == "7°, right low | Left edge | 5"
  tab.click("Slide right")
  expect saved_code(tab, course: :strait) == "r2g1g1r3-b23b12b13b12b13b1"
  expect text_of(tab, gauges) == "2°, front low | Left edge | 2"
  fly_to_end(tab)
  expect text_of(tab, "#summary") == "Landed with 360 lift." and awards_on_card(tab) == 3
}

test "a slide can take a carpet over the spool, or back under it" {
  tab = open_page()
  open_course(tab, "Needle Bazaar")
  expect text_of(tab, "#spool") == "360 of 360"
  tab.click("Slide right")
  expect text_of(tab, "#spool") == "396 of 360" and tab.is_disabled("Weave and fly")
  for _ in 0..2 { tab.click("Slide left") }
  expect text_of(tab, "#lift, #tilt, #spool") == "231 | Level | 324 of 360"
  expect tab.is_enabled("Weave and fly")
}

test "a slide that changes nothing adds no step for Undo, and drops none for Redo" {
  tab = open_page("/?pattern=r1r1-g1b2")
  tab.click("Slide left")
  expect saved_code(tab) == "r1r1-g1b2"
  tab.click("Undo")
  expect saved_code(tab) == first_carpet and tab.is_disabled("Undo")
  for label in ["Redo", "Slide forward", "Undo", "Slide right", "Redo"] { tab.click(label) }
  expect saved_code(tab) == "r1r1-b2g1"
}

test "the slide buttons fit a phone below the size of a 12 by 12 repeat, and take taps" {
  tab = open_blank_tab()
  tab.add_touch_screen()
  tab.resize(320, 640)
  tab.visit("/")
  load(tab, "Lanterns")
  var patterns: List<Text> = [saved_code(tab)]
  for direction in Direction.all {
    button = "Slide {direction.name}"
    tab.tap(button)
    patterns.push(saved_code(tab))
    (box, sizes) = (tab.bounding_box(button), tab.bounding_box(css(".sizes")))
    expect box.x >= 0.0 and box.x + box.width <= 320.0 and min(box.width, box.height) >= 24.0
    expect 0.0 <= box.y - (sizes.y + sizes.height) <= 16.0
  }

  expect patterns.map(it => it == patterns[0]) == [true, false, true, false, true]
  expect not tab.overflows_horizontally(css("html, .slides, .slides button"))
}
