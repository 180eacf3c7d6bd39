import random
import test_tabs { css }
import ./helpers { fly_to_end, load, open_course, open_page, saved_pattern, text_of }
import ./rules/book { Weave }
import ./rules/lift
import ./rules/pattern { Direction }

with test_tabs

test "each course keeps its own pattern, through a reload" {
  tab = open_page()
  load(tab, "Plain weave")
  open_course(tab, "Needle Bazaar")
  expect text_of(tab, "#lift, #spool") == "259 | 360 of 360" and tab.is_disabled("Undo")
  load(tab, "Twill")
  tab.reload()
  expect text_of(tab, "#lift, #spool") == "324 | 432 of 360"
  open_course(tab, "Orchard Hop")
  expect text_of(tab, "#lift") == "216"
}

test "a flight is left behind with its course, even if the next has the same pattern" {
  tab = open_page()
  load(tab, "Lanterns")
  fly_to_end(tab)
  expect tab.count(css(".note")) > 0
  open_course(tab, "Thorn Valley")
  expect tab.count(css(".note")) == 0 and tab.is_visible("Weave and fly")
}

test "another tab's change shows here, and can't be undone from here" {
  (first, second) = (open_page(), open_page())
  load(first, "Satin")
  expect first.is_enabled("Undo")
  load(second, "Plain weave")
  expect text_of(first, "#lift") == "216" and first.is_disabled("Undo")
}

test "Undo outlasts a look at another course" {
  tab = open_page()
  tab.click("Remove a row")
  open_course(tab, "Thorn Valley")
  open_course(tab, "Orchard Hop")
  tab.click("Undo")
  expect text_of(tab, ".stepper") == "8 threads | 8 rows"
}

test "Undo outlasts another tab's work on another course" {
  (first, second) = (open_page(), open_page())
  first.click("Remove a row")
  open_course(second, "Thorn Valley")
  load(second, "Satin")
  first.click("Undo")
  expect text_of(first, ".stepper") == "8 threads | 8 rows"
}

test "Undo outlasts a change to another course that's only found as this one is saved" {
  tab = open_page()
  tab.click("Remove a row")
  saved = tab.stored(:local, "looms") else ""
  changed = saved.replace(`"patterns":{`, `"patterns":{"tour":"g1r2-b1b2",`)
  tab.store(:local, "looms", changed, is_heard: false)
  tab.click("Undo")
  tab.click("Redo")
  expect text_of(tab, ".stepper") == "8 threads | 7 rows"
  open_course(tab, "Grand Tour")
  expect text_of(tab, ".stepper") == "2 threads | 2 rows"
}

test "a saved pattern that makes no sense gives way to the starter" {
  tab = open_page()
  tab.store(:local, "looms", `{"patterns":{"orchard":"g9-b"}}`)
  tab.store(:local, "course", `"moon"`)
  tab.reload()
  expect text_of(tab, "#lift") == "324"
}

test "the loom still works when nothing can be saved" {
  tab = open_page()
  tab.set_storage_full(true)
  load(tab, "Plain weave")
  tab.click("Thread 2: Red")
  expect text_of(tab, "#lift") == "324" and tab.is_visible("Thread 2: Magic")
}

type Move = mend | slide | load | undo | redo | turn | reload

const moves: List<Move> = [
  :mend, :mend, :mend, :slide, :load, :undo, :undo, :redo, :turn, :turn, :reload,
]

// The model of one loom. Only the tab that changed it last may go back and forth through its
// versions.
data Versions { all: List<Pattern>, at: Int = 0, owner: Int? = none }

fn Versions.add(edit self, tab: Int, take changed: Pattern) {
  if changed == @all[@at] { return }
  @all = (if @owner == tab { @all[..@at + 1] } else { @all[@at..@at + 1] }) + [changed]
  @at = @all.size - 1
  @owner = tab
}

test "whatever two tabs do on two courses, each can undo just its own latest work on each" {
  set_time_limit(240s)
  var rng = random.new(each(1, 2))
  (tabs, courses) = ([open_page(), open_page()], [Course.orchard, :thicket])
  var models = courses.map(course => Versions { all: [book.starter(course).pattern()] })
  var showing = [0, 0], last_opened = 0, who = 0
  for _ in 0..50 {
    if rng.below(4) == 0 { who = 1 - who }
    tab = tabs[who]
    edit loom = models[showing[who]]
    match moves[rng.below(moves.size)] {
      :mend => {
        (row, frame) = (rng.below(4), rng.below(6))
        tab.click("Row {row + 1} raises frame {frame + 1}")
        var mended = copy loom.all[loom.at]
        mended.toggle(row, frame)
        loom.add(who, mended)
      }
      :slide => {
        direction = Direction.all[rng.below(4)]
        tab.click("Slide {direction.name}")
        var slid = copy loom.all[loom.at]
        slid.slide(direction)
        loom.add(who, slid)
      }
      :load => {
        chosen = Weave.all[rng.below(3)]
        load(tab, chosen.title)
        loom.add(who, chosen.pattern())
      }
      :undo => {
        tab.press("ctrl+z")
        if loom.owner == who { loom.at = max(loom.at - 1, 0) }
      }
      :redo => {
        tab.press("ctrl+shift+z")
        if loom.owner == who { loom.at = min(loom.at + 1, loom.all.size - 1) }
      }
      :turn => {
        last_opened = 1 - showing[who]
        showing[who] = last_opened
        open_course(tab, courses[last_opened].title)
      }
      :reload => {
        tab.reload()
        showing[who] = last_opened
        for edit it in models {
          if it.owner == who { it.owner = none }
        }
      }
    }

    for i, it in tabs {
      Versions { all, at, owner } = models[showing[i]]
      expect saved_pattern(it, courses[showing[i]]) == all[at]
      expect text_of(it, "#lift") == "{lift.trim(weave(all[at])).lift}"
      expect it.is_enabled("Undo") == (owner == i and at > 0)
      expect it.is_enabled("Redo") == (owner == i and at < all.size - 1)
    }
  }
}
