import json
import test_tabs { BrowserTab, css, open_tab, role }
import ./rules/course { Course }
import ./rules/looms { Looms }
import ./rules/pattern { Pattern }

// Few frames are drawn, so that a whole flight is quick to play.
pub fn open_page(address: Str = "/") -> BrowserTab {
  tab = open_tab(address)
  tab.set_frame_rate(5)
  tab
}

pub fn load(tab: BrowserTab, weave: Str) {
  tab.click("Pattern book")
  tab.click(weave)
}

pub fn book_titles(tab: BrowserTab) -> List<Text> {
  tab.click("Pattern book")
  titles = tab.texts(role(:menuitem))
  tab.press("escape")
  titles
}

pub fn saved_pattern(tab: BrowserTab, course: Course) -> Pattern {
  json.decode<Looms>(tab.stored(:local, "looms") else "\{\}").pattern(course)
}

pub fn text_of(tab: BrowserTab, selector: Str) -> Text { tab.texts(css(selector)).join(" | ") }

pub fn is_pressed(tab: BrowserTab, label: Str) -> Bool {
  tab.attribute(label, "aria-pressed") == "true"
}

pub fn fly_to_end(tab: BrowserTab) {
  tab.click("Weave and fly")
  tab.click("Skip to the end")
}
