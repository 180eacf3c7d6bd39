import json
import test_tabs { BrowserTab, css, open_tab, role, wait }
import ./rules/course { Course }
import ./rules/looms { Looms }
import ./rules/notation
import ./rules/pattern { Pattern }

// Few frames are drawn, so that a whole flight is quick to play.
pub fn open_page(address: Str = "/") -> BrowserTab {
  tab = open_tab(address)
  tab.set_frame_rate(5)
  tab
}

pub fn load(tab: BrowserTab, weave: Str) {
  tab.click("Pattern book")
  tab.click(weave)
}

pub fn book_titles(tab: BrowserTab) -> List<Text> {
  tab.click("Pattern book")
  titles = tab.texts(role(:menuitem))
  tab.press("escape")
  titles
}

pub fn set_aside_titles(tab: BrowserTab) -> List<Text> {
  book_titles(tab).filter(title => title.starts_with("Set aside"))
}

pub fn saved_pattern(tab: BrowserTab, course: Course) -> Pattern {
  json.decode<Looms>(tab.stored(:local, "looms") else "\{\}").pattern(course)
}

pub fn saved_code(tab: BrowserTab, course: Course = :orchard) -> Text {
  notation.write(saved_pattern(tab, course))
}

// Presses Share, which gives the pattern that the tab shows, whether or not that's been saved.
pub fn shared_code(tab: BrowserTab) -> Text {
  tab.click("Share")
  (tab.copied() else "").cut_text("pattern=").1 else ""
}

// Puts each on the loom in turn, and reads it back with `saved_code` or `shared_code`.
pub fn load_each_set_aside(tab: BrowserTab, read_back: fn(BrowserTab) -> Text) -> List<Text> {
  set_aside_titles(tab).map(title => {
    load(tab, title)
    read_back(tab)
  })
}

pub fn awards_label(tab: BrowserTab, course: Course) -> Text? {
  tab.attribute(css("[role=tab]:nth-child({Int(course) + 1}) .awards"), "aria-label")
}

// The card is there unseen from the start of a flight, and `count` would find it even then.
pub fn awards_on_card(tab: BrowserTab) -> Int { tab.texts(css(".result .won")).size }

pub fn text_of(tab: BrowserTab, selector: Str) -> Text { tab.texts(css(selector)).join(" | ") }

pub fn is_pressed(tab: BrowserTab, label: Str) -> Bool {
  tab.attribute(label, "aria-pressed") == "true"
}

pub fn fly_to_end(tab: BrowserTab) {
  tab.click("Weave and fly")
  tab.click("Skip to the end")
}

pub fn open_course(tab: BrowserTab, title: Str) { tab.click(css("[role=tab]", showing: title)) }

// The color that the flat carpet has at the middle of a crossing, or `aside` of a thread to its
// right. Columns count from the left of the screen.
pub fn color_at(tab: BrowserTab, column: Int, row: Int, aside: F64 = 0.0) -> (Int, Int, Int) {
  wait(400ms)
  carpet = css(".carpet canvas")
  scale = tab.bounding_box(carpet).width / 26.0
  color = tab.color_at(carpet, (F64(column) + aside + 1.55) * scale, (F64(row) + 3.55) * scale)
  (color.r, color.g, color.b)
}

pub const gold = (255, 197, 61)
pub const red = (179, 41, 58)
pub const blue = (47, 63, 151)
pub const green = (23, 134, 122)
pub const pink = (255, 125, 140)

pub fn fly_first_carpet(course: Str) -> BrowserTab {
  tab = open_page()
  open_course(tab, course)
  fly_to_end(tab)
  tab
}

// Stops count from 1 here, as they do on the page.
pub fn inspect_button(stop: Int) -> Text { css(".log li:nth-child({stop}) .inspect") }
pub fn inspect_stop(tab: BrowserTab, stop: Int) { tab.click(inspect_button(stop)) }

// All that a flight leaves on the page: lost threads, open crossings, their key and the notes.
pub fn traces(tab: BrowserTab) -> List<Text> {
  tab.texts(css(".spool.lost, .toll, .opened, .hint.key, .note"))
}

// The traces, with the result card and the gauges of lift and lost threads.
pub fn outcome(tab: BrowserTab) -> List<Text> {
  traces(tab) + tab.texts(css(".result, #lift, #lost"))
}

// The selector for the square of the draft where a thread crosses a row. Both count from 1, so the
// spools and ties, which come before the crossings, are at 0 or less.
pub fn square(thread: Int, row: Int) -> Text { "#square-{thread}-{row + 6}" }

// Adds `mark` to the selector of each spool, tie and crossing, and gives each match's thread and
// row.
pub fn squares_with(tab: BrowserTab, mark: Str) -> List<(Int, Int)> {
  var found = List<(Int, Int)>()
  for row in -6..=12 {
    for thread in 0..=12 {
      for _ in 0..tab.count(css(square(thread, row) + mark)) { found.push((thread, row)) }
    }
  }

  found
}
