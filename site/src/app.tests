import test_tabs { css, role }
import ./helpers { fly_to_end, load, open_page, text_of }

with test_tabs

test "the rules open and close" {
  tab = open_page()
  tab.click("How to play")
  expect tab.has_text(role(:dialog), "fewer than 4 catches")
  expect ["Turn over", "Inspect", "Follow a thread"].all(it => tab.has_text(role(:dialog), it))
  expect ["left", "right", "forward", "back"].all(it => tab.has_text(role(:dialog), "Slide {it}"))
  tab.click("To the loom")
  expect tab.count(role(:dialog)) == 0
}

test "the keys fly, pause, skip and undo" {
  tab = open_page()
  load(tab, "Plain weave")
  tab.press("ctrl+z")
  tab.press("f")
  expect tab.is_visible("Pause")
  tab.press("f")
  expect tab.is_visible("Resume")
  tab.press("e")
  expect text_of(tab, "#lost") == "8"
}

test "the keys can't fly a carpet that's over the spool, or finish a flight that was called off" {
  tab = open_page()
  load(tab, "Twill")
  tab.click("Weave and fly")
  tab.click("Row 1: Blue")
  tab.press("f")
  tab.press("e")
  expect tab.is_disabled("Weave and fly") and tab.count(css(".note, .awards .won")) == 0
}

test "the largest pattern and its result fit a phone" {
  tab = open_page()
  tab.resize(360, 740)
  load(tab, "Lanterns")
  fly_to_end(tab)
  expect not tab.overflows_horizontally(css("html"))
  last = tab.bounding_box("Row 12 raises frame 6")
  expect last.x + last.width <= 360.0
  tab.resize(320, 640)
  expect not tab.overflows_horizontally(css("html, .spool"))
}

test "no run of clicks and keys breaks the page" {
  set_time_limit(240s)
  open_page().run_random_steps(80)
}
