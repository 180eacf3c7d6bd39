import test_tabs { css, wait }
import ../helpers { fly_to_end, inspect_stop, open_course, open_page, text_of }

with test_tabs

test "the course says what it asks before anything has flown" {
  tab = open_page()
  expect tab.texts(css(".demand"))[1..6] == [
    "Wall needs 230 lift",
    "Crows snag stretches of 6+ on top, on the left",
    "Star hangs at 340 lift",
    "Crows snag stretches of 6+ on top, in the middle",
    "Wall needs 270 lift",
  ]
  expect tab.count(css(".note")) == 0
}

test "Windy Strait's crows are at the back" {
  tab = open_page()
  open_course(tab, "Windy Strait")
  expect tab.texts(css(".demand"))[2] == "Crows snag stretches of 7+ on top, at the back"
}

test "the log numbers its stops as the captions do" {
  tab = open_page()
  tab.click("Slide left")
  fly_to_end(tab)
  expect text_of(tab, ".stop-number, .demand strong").replace(" | ", " ")
    == "1 Take-off 2 Wall 3 Crows 4 Star 5 Crows 6 Wall 7 Home"
  inspect_stop(tab, 5)
  expect text_of(tab, "#inspection strong") == "Stop 5, Crows:"
  open_course(tab, "Grand Tour")
  expect tab.texts(css(".stop-number")) == List.filled_by(10, i => "{i + 1}")
  tab.resize(320, 640)
  expect not tab.overflows_horizontally(css("html, .stop-number"))
}

// Each flock takes two magic threads, of which 27 crossings show.
test "the log tells the first flight" {
  tab = open_page()
  fly_to_end(tab)
  expect tab.texts(css(".note")) == [
    "Rose with 324 lift.",
    "Cleared with 94 to spare.",
    "Snagged threads 2, 3, 6, 7.",
    "4 pulled free: threads 2, 3, 6, 7.",
    "Out of reach by {340 - (324 - 54)}.",
    "Snagged threads 2, 3, 6, 7.",
    "4 pulled free: threads 2, 3, 6, 7.",
    "Hit the wall with only 216 lift.",
  ]
}

test "a stop that was reached can be watched again, and the log doesn't run ahead" {
  tab = open_page()
  fly_to_end(tab)
  expect tab.is_disabled("Watch stop 7: Home")
  tab.click("Watch stop 3: Crows")
  expect tab.count(css(".note")) == 2 and text_of(tab, "#lost") == "0"
  wait(2500ms)
  expect tab.count(css(".note")) == 4 and text_of(tab, "#lost") == "4"
}

test "on a phone, watching a stop brings the sky back into view" {
  tab = open_page()
  tab.resize(390, 700)
  fly_to_end(tab)
  tab.click("Watch stop 6: Wall")
  wait(600ms)
  expect tab.bounding_box(css("#sky")).y > -1.0
}
