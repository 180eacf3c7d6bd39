import ./flight { fly }
import ./notation { known }
import ./book { Weave }
import ./model { Model }
import ./obstacle { Fall }
import ./pattern { Frame }
import ./thread { all_spots, all_threads }

// These give the game away.
table solution(course: Course) -> Str {
  :orchard => "g1r2g1r3-b12b13b12b13b12b3"
  :thicket => "g1r2g1r3-b12b13b12b13b12b13b12b3"
  :strait  => "r2g1g1r3-b23b12b13b12b13b1"
  :bazaar  => "r2g1g1r3r2-b12b13b2b13b12b13"
  :tour    => "r3r3r1r3g5-g256b12346b125g245b23456g256"
}

test "every award can be won on every course, within its spool" {
  for course in Course.all {
    pattern = known(solution(course))
    expect lift.magic_used(weave(pattern)) <= course.spool
    expect fly(pattern, course.route()).awards() == [:home, :whole, :star]
  }
}

const readme: [u8] = embed "../../../README.md"

// No two obstacles get the same words, so no change to one can hide here.
fn as_listed(obstacle: Obstacle) -> Text {
  match obstacle {
    :take_off => "Take-off"
    :crows(reach, patch) => "Crows, {reach} or more, in {place(patch)}"
    :thorns(reach, patch) => "Thorns, {reach} or more, in {place(patch)}"
    :gust(reach, edge) => "Gust, {reach} or more, on the {edge.name} edge"
    :wall(height) => "Wall, {height}"
    :gate(tilt) => "Gate, {tilt}°"
    :star(height) => "Star, {height}"
    :home => "Home"
  }
}

fn place(patch: Patch) -> Str {
  match (patch.left, patch.right, patch.front, patch.back) {
    (0, 7, 0, 36) => "the 7 threads on the left"
    (8, 16, 0, 36) => "the 8 threads in the middle"
    (17, 24, 0, 36) => "the 7 threads on the right"
    (0, 24, 0, 11) => "the 11 rows at the front"
    (0, 24, 25, 36) => "the 11 rows at the back"
    else => "a patch that the README doesn't have"
  }
}

test "each course's spool and stops are just as the README lists them" {
  var lines = List<Text>()
  for course in Course.all {
    lines.push("- **{course.title}**, spool {course.spool}")
    for stop, obstacle in course.route() { lines.push("  {stop + 1}. {as_listed(obstacle)}") }
  }

  (_, after_title) = readme.utf8_lossy().cut_text("\n## The courses\n")
  (section, _) = (after_title else "").cut_text("\n## ")
  expect section.lines().filter(it => it.starts_with("- ") or it.starts_with(" ")).join("\n")
    == lines.join("\n")
}

test "a carpet that's whole can still be too low for Grand Tour's wall" {
  flight = fly(known("r3r3r1r3r5-g256b12346b125g245b2346g256"), Course.tour.route())
  expect flight.log.last().event == :fell(:wall(400), :hit_wall) and flight.awards() == []
  expect lift.trim(flight.remains()).lift == 360 and flight.remains().lost_threads() == []
}

test "a pattern may use the whole spool, and no more" {
  expect Course.orchard.attempt(known("g1r2-b1b2")) is not none
  expect Course.bazaar.attempt(known("g1r2-b1b2")) is none
  expect Course.orchard.attempt(known("g1r2-b1b2b1b2b1b2b1b2b1b2b1g2")) is none
}

test "no course is won outright by the answer to the one before" {
  for i in 1..Course.all.size {
    course = Course.all[i]
    pattern = known(solution(Course.all[i - 1]))
    is_allowed = lift.magic_used(weave(pattern)) <= course.spool
    expect not is_allowed or fly(pattern, course.route()).awards().size < 3
  }
}

test "any pattern's flight ends at home or in a fall" (pattern: Pattern, course: Course) {
  flight = fly(pattern, course.route())
  expect flight.is_home() == (flight.log.last().event == :passed(:home))
}

// The model flies the route by itself, so a flight that ends too soon or too late is caught too.
fn expect_model_agrees(pattern: Pattern, route: [Obstacle]) {
  flight = fly(pattern, route)
  judged = flight.log.steps.filter(step => step.event is :passed(_) | :fell(_, _))
  var model = Model(pattern), stops = 0
  while stops < route.size and model.fall is none {
    model.meet(route[stops])
    expect stops < judged.size
    cloth = judged[stops].cloth
    trim = lift.trim(cloth)
    expect all_threads().map(thread => not cloth.has(thread)) == model.is_gone
    expect all_spots().filter(it => cloth.is_open(it) != model.is_open(it.column, it.row)) == []
    expect (trim.lift, trim.roll, trim.pitch) == model.trim()
    stops += 1
  }

  expect (judged.size, flight.fall(), flight.awards()) == (stops, model.fall, model.awards())
}

test "any pattern flies as the plain model does" (pattern: Pattern, course: Course) {
  expect_model_agrees(pattern, course.route())
}

type Below12 = Int where 0 <= it < 12
type Changes = [(Below12, Frame); 3]

// Most random patterns fall apart on the roof, so the next tests start from one that flies.
fn changed(take start: Pattern, changes: Changes) -> Pattern {
  var pattern = start
  for (row, frame) in changes { pattern.toggle(row % pattern.wefts.size, frame) }
  pattern
}

test "a weave from the book, with a few changes, flies as the plain model does" (
  start: Weave,
  changes: Changes,
  course: Course,
) {
  expect_model_agrees(changed(start.pattern(), changes), course.route())
}

test "a winning carpet, with a few changes, flies as the plain model does" (
  changes: Changes,
  course: Course,
) {
  expect_model_agrees(changed(known(solution(course)), changes), course.route())
}

test "the book and the winning carpets fly each course as the plain model does" {
  for pattern in Weave.all.map(it => it.pattern()) + Course.all.map(it => known(solution(it))) {
    for course in Course.all { expect_model_agrees(pattern, course.route()) }
  }
}

test "each way to fall is as the plain model has it" {
  cases: List<(Text, Obstacle, Fall)> = [
    ("g1r2r1r2-b1b2", :wall(200), :sank),
    ("g1g1g1g1g1g1r2r3r2r3r2r3-b12b13b12b13b12b3", :gate(5), :overturned),
    ("g1g2-b1b2", :wall(433), :hit_wall),
    ("g1g2r1r2-b1b2", :gate(3), :clipped_gate),
  ]

  for (code, obstacle, fall) in cases {
    expect fly(known(code), [obstacle, :home]).fall() == fall
    expect_model_agrees(known(code), [obstacle, :home])
  }
}

test "a carpet that meets a hazard before it has settled flies as the plain model does" (
  pattern: Pattern,
  course: Course,
) {
  expect_model_agrees(pattern, course.route()[1..])
}
