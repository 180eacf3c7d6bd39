import test_tabs { BrowserTab, css }
import ./helpers { book_titles, fly_to_end, load, open_page, saved_pattern, text_of }
import ./rules/book { Weave }

with test_tabs

// It comes home with the star on Orchard Hop, but loses threads.
const starry = "g1r3g1r3-b12b13b12b1b12b3"
const starry_mended = "g1r3g1r3-b12b13b12b13b12b3"

fn awards_label(tab: BrowserTab, course: Course) -> Text? {
  tab.attribute(css("[role=tab]:nth-child({Int(course) + 1}) .awards"), "aria-label")
}

// These two load what they find, so they change the loom.
fn load_best(tab: BrowserTab, course: Course) -> Text {
  load(tab, "Your best on this course")
  notation.write(saved_pattern(tab, course))
}

fn load_each_set_aside(tab: BrowserTab, course: Course) -> List<Text> {
  book_titles(tab).filter(title => title.starts_with("Set aside")).map(title => {
    load(tab, title)
    notation.write(saved_pattern(tab, course))
  })
}

fn win_the_star_and_move_on() -> BrowserTab {
  tab = open_page("/?course=orchard&pattern={starry}")
  fly_to_end(tab)
  expect text_of(tab, "#lift, #lost") == "360 | 6"
  expect text_of(tab, ".result .won") == "Won: Come home | Won: Bring back the star"
  tab.click("Row 4 raises frame 3")
  tab
}

test "a tie leaves the best as it was, whichever awards each won" {
  tab = win_the_star_and_move_on()
  load(tab, "Twill")
  fly_to_end(tab)
  expect text_of(tab, "#summary") == "Landed with 324 lift."
  expect text_of(tab, ".result .won") == "Won: Come home | Won: Lose no thread"
  tab.reload()
  expect awards_label(tab, :orchard) == "2 of 3 awards"
  expect load_best(tab, :orchard) == starry
}

test "a best that's beaten is set aside, at the end of the book" {
  tab = win_the_star_and_move_on()
  load(tab, "Satin")
  fly_to_end(tab)
  tab.reload()
  expect awards_label(tab, :orchard) == "3 of 3 awards"
  expect load_each_set_aside(tab, :orchard) == [starry_mended, starry]
  expect load_best(tab, :orchard) == Weave.satin.code
}

test "a beaten weave isn't set aside, and a friend's carpet that ties doesn't become the best" {
  tab = open_page()
  for weave in ["Twill", "Satin"] {
    load(tab, weave)
    fly_to_end(tab)
  }

  expect book_titles(tab) == ["Your best on this course"] + Weave.all.map(it => Text(it.title))
  tab.visit("/?course=orchard&pattern=r2g1g1r3-b12b13b2b13b12")
  fly_to_end(tab)
  expect text_of(tab, "#summary") == "Landed with 348 lift." and tab.count(css(".result .won")) == 3
  expect load_best(tab, :orchard) == Weave.satin.code
}
