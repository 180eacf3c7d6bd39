import test_tabs { BrowserTab, css, wait }
import ../helpers {
  awards_label, awards_on_card, fly_first_carpet, fly_to_end, load, open_page, saved_code, text_of,
}

with test_tabs

// Turns over one crossing in the middle of each stretch of six.
fn mend_first_carpet(tab: BrowserTab) {
  tab.click("Row 1 raises frame 3")
  tab.click("Row 4 raises frame 2")
}

test "the first carpet comes down, and wins nothing" {
  tab = open_page()
  fly_to_end(tab)
  expect text_of(tab, ".result h2, #summary")
    == "It fluttered down | Hit the wall with only 216 lift. Lost 8 threads."
  expect awards_on_card(tab) == 0 and awards_label(tab, :orchard) == "0 of 3 awards"
  expect not tab.is_visible("On to Thorn Valley")
}

test "following the advice brings the first carpet home" {
  tab = open_page()
  mend_first_carpet(tab)
  tab.click("Weave and fly")
  expect awards_label(tab, :orchard) == "0 of 3 awards" and text_of(tab, ".result") == ""
  tab.click("Skip to the end")
  expect text_of(tab, "#summary") == "Landed with {324 - 6 * 5} lift."
  expect text_of(tab, ".result .won") == "Won: Come home | Won: Lose no thread"
  expect awards_label(tab, :orchard) == "2 of 3 awards"
  tab.click("On to Thorn Valley")
  expect tab.is_focused("Weave and fly") and tab.is_visible("Star hangs at 370 lift")
}

test "the README's first flight hits the wall, and its two mends bring the carpet home" {
  tab = fly_first_carpet("Orchard Hop")
  expect text_of(tab, "#summary") == "Hit the wall with only 216 lift. Lost 8 threads."
  mend_first_carpet(tab)
  expect saved_code(tab) == "r1r2g3g4g4g3r2r1-b14b234b123j14j124b123b234b134"
  fly_to_end(tab)
  expect text_of(tab, ".result h2, #summary") == "Safely home | Landed with 294 lift."
  expect awards_on_card(tab) == 2 and text_of(tab, ".advice").starts_with("For the star")
}

test "a masterpiece on the last course gets no advice, and no button for a next course" {
  tab = open_page("/?course=tour&pattern=r3r3r1r3g5-g256b12346b125g245b23456g256")
  fly_to_end(tab)
  expect text_of(tab, ".result h2, #summary") == "A masterpiece | Landed with 480 lift."
  expect awards_on_card(tab) == 3 and tab.count(css(".advice, .result button")) == 0
}

test "the best carpet outlasts a worse flight and a reload, and is in the pattern book" {
  tab = open_page()
  mend_first_carpet(tab)
  fly_to_end(tab)
  tab.click("Row 4 raises frame 2")
  fly_to_end(tab)
  expect awards_on_card(tab) == 1
  tab.reload()
  expect awards_label(tab, :orchard) == "2 of 3 awards"
  load(tab, "Your best on this course")
  expect tab.attribute("Row 4 raises frame 2", "aria-pressed") == "false"
}

test "a carpet that reaches the star wins all three awards, when its flight has played out" {
  set_time_limit(120s)
  tab = open_page("/?course=orchard&pattern=g1r2g1r3-b12b13b12b13b12b3")
  tab.click("Weave and fly")
  tab.type("Time in the flight", "18")
  tab.click("Resume")
  expect awards_label(tab, :orchard) == "0 of 3 awards"
  wait(3s)
  expect text_of(tab, ".result h2, #summary") == "A masterpiece | Landed with {432 * 5 / 6} lift."
  expect awards_label(tab, :orchard) == "3 of 3 awards" and tab.is_visible("Picked it!")
}

test "a carpet that has landed keeps its awards, even if the player moves on before the card shows" {
  tab = open_page()
  mend_first_carpet(tab)
  tab.click("Weave and fly")
  tab.type("Time in the flight", "19")
  expect tab.is_visible("Landed with 294 lift.") and text_of(tab, ".result") == ""
  tab.click("Row 4 raises frame 2")
  expect awards_label(tab, :orchard) == "2 of 3 awards"
}

test "the advice starts with what the carpet would have missed even undamaged" {
  tab = fly_first_carpet("Thorn Valley")
  expect text_of(tab, ".advice")
    .starts_with("Even undamaged, this carpet has 288 lift, for a wall of 330. Thorns take the")
  tab.visit("/?course=bazaar&pattern=g1r2j3-b123b23b134b124")
  fly_to_end(tab)
  expect text_of(tab, "#summary").ends_with("Lost 9 threads.")
  expect tab.has_text(css(".log li:nth-child(4)"), "Clipped the gate")
  expect text_of(tab, ".advice")
    .starts_with("Even undamaged, this carpet tilts 4°, where the gate allows 2°. Each thread")
}

test "the advice tells of no shortfall if only its damage brought the carpet down" {
  expect text_of(fly_first_carpet("Orchard Hop"), ".advice").starts_with("Between the pink dots")
}

test "the advice on thorns points to the button that shows the underside" {
  tab = fly_first_carpet("Thorn Valley")
  expect text_of(tab, ".advice").ends_with(
    "Thorns take the underside, which “Turn over” shows. Between the pink dots on the loom, yarn "
      + "stays under for 4 crossings or more. Bring it up sooner."
  )
}

test "the longest card leaves the controls clear" {
  tab = fly_first_carpet("Thorn Valley")
  for (width, height) in [(900, 600), (1280, 640), (1280, 800)] {
    tab.resize(width, height)
    expect not tab.bounding_box(css(".result")).overlaps(tab.bounding_box("Time in the flight"))
  }
}
