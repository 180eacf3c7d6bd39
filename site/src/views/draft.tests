import test_tabs { BrowserTab, css }
import ../helpers {
  blue, color_at, fly_to_end, gold, load, open_page, pink, red, square, squares_with,
}

with test_tabs

fn labels(tab: BrowserTab, mark: Str) -> List<Text> {
  squares_with(tab, mark).map(((thread, row)) => tab.name_of(css(square(thread, row))))
}

// The crows work over two of the three repeats. Threads 2 and 7 float over six rows, and are pinned
// at rows 1 and 8. So do threads 3 and 6, which are pinned at rows 4 and 5. No other floats so far.
test "lost threads and open crossings are marked on the draft" {
  tab = open_page()
  fly_to_end(tab)
  expect labels(tab, ".spool.lost")
    == ["2: Red", "3: Magic", "6: Magic", "7: Red"].map(it => "Thread {it}, 2 of 3 pulled free")
  pins = [(2, 1), (7, 1), (3, 4), (6, 4), (3, 5), (6, 5), (2, 8), (7, 8)]
  expect labels(tab, ".opened") == pins.map(((x, y)) => "Thread {x} over row {y}, pulled open")
}

test "the marks stay while the pattern is mended, but not on another pattern" {
  tab = open_page()
  fly_to_end(tab)
  marked = tab.count(css(".spool.lost"))
  expect marked > 0
  tab.click("Row 1 raises frame 3")
  expect tab.count(css(".spool.lost")) == marked and tab.is_visible("Last flight:")
  tab.click("Add a row")
  expect tab.count(css(".spool.lost, .opened")) == 0
  tab.click("Undo")
  expect tab.count(css(".spool.lost")) == marked
  load(tab, "Coin chain")
  expect tab.count(css(".spool.lost")) == marked
  load(tab, "Set aside 1 (8 × 8)")
  expect tab.count(css(".spool.lost, .opened")) == 0
}

test "the carpet is painted as the draft says, in every repeat" {
  tab = open_page()
  load(tab, "Plain weave")
  expect [color_at(tab, 20, 32), color_at(tab, 21, 32), color_at(tab, 22, 32)] == [gold, blue, red]
  tab.click("Row 1 raises frame 1")
  tab.hover(css("h1"))
  expect color_at(tab, 20, 32) == blue and color_at(tab, 20, 34) == gold
}

test "pointing at a thread of the draft lights up its copies" {
  tab = open_page()
  load(tab, "Plain weave")
  tab.hover("Thread 3: Red")
  expect color_at(tab, 22, 32) != red and color_at(tab, 20, 32) == gold
}

test "moving to a thread with the keys lights up its copies, until the focus leaves the draft" {
  tab = open_page("/?pattern=g1r2r1g2-b1b2")
  tab.focus("Thread 2: Red")
  tab.press("right")
  expect color_at(tab, 22, 32) != red and color_at(tab, 20, 32) == gold
  tab.press("tab")
  expect color_at(tab, 22, 32) == red
}

// One of each thread and each row of a 2 by 2 repeat.
fn colors(tab: BrowserTab) -> List<(Int, Int, Int)> {
  [color_at(tab, 20, 32), color_at(tab, 21, 33)]
}

test "on each kind of square, the keys light up what the pointer does" {
  set_time_limit(120s)
  tab = open_page("/?pattern=g1r2-b1b2")
  unlit = colors(tab)
  for (from, key, to) in [
    ("Thread 1: Magic", "right", "Thread 2: Red"),
    ("Thread 1: Magic", "down", "Thread 1 on frame 1"),
    ("Row 1: Blue", "down", "Row 2: Blue"),
    ("Row 2: Blue", "right", "Thread 1 over row 2"),
    ("Thread 2 over row 1", "right", "Row 1 raises frame 1"),
  ] {
    tab.hover(to)
    pointed = colors(tab)
    tab.hover(css("h1"))
    tab.focus(from)
    tab.press(key)
    expect tab.is_focused(to) and pointed != unlit and colors(tab) == pointed
  }
}

test "the loom weaves a row at a time, and raises that row's frames" {
  tab = open_page()
  tab.click("Weave and fly")

  // Twelve rows are woven a second, from half a second in. Row 11 is the third of its repeat.
  tab.type("Time in the flight", "1.4")
  expect tab.texts(css(".cord.raised")) == ["1", "2", "3"]
  expect color_at(tab, 11, 2) == blue and color_at(tab, 11, 18) == gold
  tab.type("Time in the flight", "4")
  expect tab.count(css(".cord.raised")) == 0 and color_at(tab, 11, 18) == blue
}

test "the flat carpet shows what a flight took from it, and only there" {
  tab = open_page()
  expect color_at(tab, 2, 17, aside: 0.2) == gold
  fly_to_end(tab)
  expect color_at(tab, 2, 17, aside: 0.2) == blue and color_at(tab, 18, 17, aside: 0.2) == gold
  expect color_at(tab, 2, 19) == pink and color_at(tab, 18, 19) != pink
}
