import test_tabs { BrowserTab, css, wait }
import ../helpers {
  blue, color_at, fly_to_end, gold, green, load, open_course, open_page, pink, red, text_of,
}

with test_tabs

fn front_row(tab: BrowserTab) -> List<(Int, Int, Int)> {
  List.filled_by(4, column => color_at(tab, column, 0))
}

test "turning over shows the lower threads from right to left, and is no step for Undo" {
  tab = open_page()
  load(tab, "Twill")
  expect front_row(tab) == [gold, red, green, blue]
  expect text_of(tab, ".sides > *") == "← left | Top | right →"
  gauges = text_of(tab, ".gauges")
  tab.click("Turn over")
  expect front_row(tab) == [gold, blue, blue, blue]
  expect text_of(tab, ".sides > *") == "← right | Underside | left →"
  expect tab.name_of(css(".carpet canvas")) == "The carpet from below"
  expect text_of(tab, "#lift") == "324" and text_of(tab, ".gauges") == gauges
  tab.click("Turn over")
  expect front_row(tab) == [gold, red, green, blue]
  tab.click("Undo")
  expect text_of(tab, ".stepper") == "8 threads | 8 rows" and tab.is_disabled("Undo")
}

test "marks and highlights turn over with the carpet, and a new flight turns it face up" {
  tab = open_page()
  fly_to_end(tab)
  tab.click("Turn over")
  expect color_at(tab, 23 - 2, 19) == pink and color_at(tab, 2, 19) != pink
  (at_left, at_right) = (color_at(tab, 0, 32), color_at(tab, 23, 32))
  tab.hover("Thread 1: Red")
  expect color_at(tab, 0, 32) == at_left and color_at(tab, 23, 32) != at_right
  tab.click("Fly again")
  expect text_of(tab, ".sides strong") == "Top"
}

test "the carpet stays turned over on another course, where a question mark opens the rules" {
  tab = open_page()
  tab.click("Turn over")
  open_course(tab, "Thorn Valley")
  expect text_of(tab, ".sides strong") == "Underside"
  tab.press("?")
  expect tab.is_visible("How to weave a flying carpet")
}

fn carpet_in_sky(tab: BrowserTab) -> List<test_tabs.TestColor> {
  wait(400ms)
  List.filled_by(12, i => tab.color_at(css("#sky"), 100.0 + F64(i) * 3.0, 135.0))
}

test "the carpet in the sky stays face up" {
  tab = open_page()
  tab.set_reduced_motion(true)
  face_up = carpet_in_sky(tab)
  tab.click("Turn over")
  expect carpet_in_sky(tab) == face_up
  load(tab, "Twill")
  expect carpet_in_sky(tab) != face_up
}

test "the carpet's buttons keep to one line on a small phone" {
  tab = open_page()
  tab.resize(320, 640)
  expect tab.bounding_box("Turn over").y == tab.bounding_box("Share").y
}
