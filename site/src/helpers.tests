import json
import test_tabs { BrowserTab, css, open_tab, role, wait }
import ./rules/course { Course }
import ./rules/looms { Looms }
import ./rules/pattern { Pattern }

// Few frames are drawn, so that a whole flight is quick to play.
pub fn open_page(address: Str = "/") -> BrowserTab {
  tab = open_tab(address)
  tab.set_frame_rate(5)
  tab
}

pub fn load(tab: BrowserTab, weave: Str) {
  tab.click("Pattern book")
  tab.click(weave)
}

pub fn book_titles(tab: BrowserTab) -> List<Text> {
  tab.click("Pattern book")
  titles = tab.texts(role(:menuitem))
  tab.press("escape")
  titles
}

pub fn saved_pattern(tab: BrowserTab, course: Course) -> Pattern {
  json.decode<Looms>(tab.stored(:local, "looms") else "\{\}").pattern(course)
}

pub fn text_of(tab: BrowserTab, selector: Str) -> Text { tab.texts(css(selector)).join(" | ") }

pub fn is_pressed(tab: BrowserTab, label: Str) -> Bool {
  tab.attribute(label, "aria-pressed") == "true"
}

pub fn fly_to_end(tab: BrowserTab) {
  tab.click("Weave and fly")
  tab.click("Skip to the end")
}

pub fn open_course(tab: BrowserTab, title: Str) { tab.click(css("[role=tab]", showing: title)) }

// The color that the flat carpet has at the middle of a crossing, or `aside` of a thread to its
// right. Columns count from the left of the screen.
pub fn color_at(tab: BrowserTab, column: Int, row: Int, aside: F64 = 0.0) -> (Int, Int, Int) {
  wait(400ms)
  carpet = css(".carpet canvas")
  scale = tab.bounding_box(carpet).width / 26.0
  color = tab.color_at(carpet, (F64(column) + aside + 1.55) * scale, (F64(row) + 3.55) * scale)
  (color.r, color.g, color.b)
}

pub const gold = (255, 197, 61)
pub const red = (179, 41, 58)
pub const blue = (47, 63, 151)
pub const green = (23, 134, 122)
pub const pink = (255, 125, 140)

pub fn fly_first_carpet(course: Str) -> BrowserTab {
  tab = open_page()
  open_course(tab, course)
  fly_to_end(tab)
  tab
}

// Stops count from 1 here, as they do on the page.
pub fn inspect_button(stop: Int) -> Text { css(".log li:nth-child({stop}) .inspect") }
pub fn inspect_stop(tab: BrowserTab, stop: Int) { tab.click(inspect_button(stop)) }
