import random
import test_tabs { BrowserTab, css }
import ./helpers {
  awards_label, awards_on_card, book_titles, fly_to_end, load, load_each_set_aside, open_course,
  open_page, saved_code, text_of,
}
import ./rules/book { Weave, starter }

with test_tabs

// It comes home with the star on Orchard Hop, but loses threads.
const starry = "g1r3g1r3-b12b13b12b1b12b3"
const starry_mended = "g1r3g1r3-b12b13b12b13b12b3"

fn load_best(tab: BrowserTab, course: Course) -> Text {
  load(tab, "Your best on this course")
  saved_code(tab, course: course)
}

fn win_the_star_and_move_on() -> BrowserTab {
  tab = open_page("/?course=orchard&pattern={starry}")
  fly_to_end(tab)
  expect text_of(tab, "#lift, #lost") == "360 | 6"
  expect text_of(tab, ".result .won") == "Won: Come home | Won: Bring back the star"
  tab.click("Row 4 raises frame 3")
  tab
}

test "a tie leaves the best as it was, whichever awards each won" {
  tab = win_the_star_and_move_on()
  load(tab, "Twill")
  fly_to_end(tab)
  expect text_of(tab, "#summary") == "Landed with 324 lift."
  expect text_of(tab, ".result .won") == "Won: Come home | Won: Lose no thread"
  tab.reload()
  expect awards_label(tab, :orchard) == "2 of 3 awards"
  expect load_best(tab, :orchard) == starry
}

test "a best that's beaten is set aside, at the end of the book" {
  tab = win_the_star_and_move_on()
  load(tab, "Satin")
  fly_to_end(tab)
  tab.reload()
  expect awards_label(tab, :orchard) == "3 of 3 awards"
  expect load_each_set_aside(tab, it => saved_code(it)) == [starry_mended, starry]
  expect load_best(tab, :orchard) == Weave.satin.code
}

test "a beaten weave isn't set aside, and a friend's carpet that ties doesn't become the best" {
  tab = open_page()
  for weave in ["Twill", "Satin"] {
    load(tab, weave)
    fly_to_end(tab)
  }

  expect book_titles(tab) == ["Your best on this course"] + Weave.all.map(it => Text(it.title))
  tab.visit("/?course=orchard&pattern=r2g1g1r3-b12b13b2b13b12")
  fly_to_end(tab)
  expect text_of(tab, "#summary") == "Landed with 348 lift." and awards_on_card(tab) == 3
  expect load_best(tab, :orchard) == Weave.satin.code
}

test "each course has its own best" {
  tab = open_page()
  load(tab, "Twill")
  fly_to_end(tab)
  open_course(tab, "Thorn Valley")
  expect book_titles(tab) == Weave.all.map(it => Text(it.title))
  tab.visit("/?course=thicket&pattern={starry}")
  fly_to_end(tab)
  expect text_of(tab, "#lift, #lost") == "396 | 13" and awards_on_card(tab) == 2
  load(tab, "Plain weave")
  expect load_best(tab, :thicket) == starry
  open_course(tab, "Orchard Hop")
  load(tab, "Plain weave")
  expect load_best(tab, :orchard) == Weave.twill.code
  expect Course.all.map(it => awards_label(tab, it) else "")
    == [2, 2, 0, 0, 0].map(won => "{won} of 3 awards")
}

test "what an earlier build saved is kept, and its best can be tied and beaten" {
  (mine, earlier) = ("g1r2-b1b2", "g1j2-b1b2")
  tab = open_page()
  tab.store(:local, "bests", `{"orchard":{"pattern":"g1r3g1r3-b12b13b12b1b12b3","awards":2}}`)
  tab.store(
    :local,
    "looms",
    `{"patterns":{"orchard":"g1r2-b1b2"},"replaced":{"orchard":["g1j2-b1b2"]}}`,
  )
  tab.reload()
  expect awards_label(tab, :orchard) == "2 of 3 awards"
  for weave in ["Twill", "Satin"] {
    load(tab, weave)
    fly_to_end(tab)
  }

  expect load_each_set_aside(tab, it => saved_code(it)) == [earlier, mine, starry]
}

test "a best that's beaten while nothing can be saved is still there once the new one is" {
  tab = win_the_star_and_move_on()
  load(tab, "Satin")
  tab.set_storage_full(true)
  fly_to_end(tab)
  expect awards_label(tab, :orchard) == "3 of 3 awards"
  tab.set_storage_full(false)

  // A landing saves the bests, and not the looms.
  tab.click("Fly again")
  tab.click("Skip to the end")
  tab.reload()
  expect awards_label(tab, :orchard) == "3 of 3 awards"
  expect load_each_set_aside(tab, it => saved_code(it)) == [starry_mended, starry]
}

test "a tab that hasn't heard of another's best neither ties it away nor loses it" {
  tab = open_page()
  is_tie = each(true, false)
  load(tab, if is_tie { "Twill" } else { "Satin" })
  unheard = `{"orchard":{"pattern":"g1r3g1r3-b12b13b12b1b12b3","awards":2}}`
  tab.store(:local, "bests", unheard, is_heard: false)
  fly_to_end(tab)
  if is_tie {
    expect load_best(tab, :orchard) == starry
  } else {
    expect load_each_set_aside(tab, it => saved_code(it)) == [starry]
  }
}

// From the worst on Orchard Hop to the best, with weaves and ties among them.
const carpets: List<Text> = [
  "g1r2-b1b2",
  "r1r2g3g4g4g3r2r1-b14b234b123j124j124b123b234b134",
  starry,
  Weave.twill.code,
  "r2g1g1r3r2-b12b13b2b13b12b13",
  "r2g1g1r3-b12b13b2b13b12",
  "g1r2g1r3-b12b13b12b13b12b13b12b3",
  Weave.satin.code,
]

// The model of one course.
data Cabinet { loom: Text, best: Text? = none, awards: Int = 0, set_aside: List<Text> = [] }

fn Cabinet.keep(edit self, code: Text) {
  if not (@set_aside + Weave.all.map(it => Text(it.code))).has(code) { @set_aside.push(code) }
}

fn Cabinet.load(edit self, code: Text) {
  if code != @loom { @keep(replace(edit @loom, code)) }
}

fn Cabinet.land(edit self, awards: Int) {
  if awards <= @awards { return }
  if @best is some(beaten) { @keep(copy beaten) }
  @best = @loom
  @awards = awards
}

test "whatever two tabs fly on two courses, each course's book and awards are as a model says" {
  set_time_limit(240s)
  var rng = random.new(each(1, 2, 3))
  (tabs, courses) = ([open_page(), open_page()], [Course.orchard, :thicket])
  var models = courses.map(course => Cabinet { loom: starter(course).code })
  for turn in 0..carpets.size - 1 {
    (tab, at) = (tabs[rng.below(2)], if rng.below(3) == 0 { 1 } else { 0 })
    (course, code) = (courses[at], carpets[turn + rng.below(2)])
    edit model = models[at]
    tab.visit("/?course={course.name}&pattern={code}")
    model.load(code)
    fly_to_end(tab)
    model.land(awards_on_card(tab))
    for it in tabs {
      expect awards_label(it, course) == "{model.awards} of 3 awards"
    }

    // A mend leaves no copy of the carpet on the loom for the next link to set aside.
    if rng.below(4) > 0 {
      tab.click("Row 1 raises frame 6")
      model.loom = saved_code(tab, course: course)
    }
  }

  tab = open_page()
  for at, course in courses {
    open_course(tab, course.title)
    expect load_each_set_aside(tab, it => saved_code(it, course: course)) == models[at].set_aside
    has_best = book_titles(tab).has("Your best on this course")
    expect (if has_best { load_best(tab, course) } else { none }) == models[at].best
  }
}
