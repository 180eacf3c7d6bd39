import ./book { Weave, starter }
import ./course { Course }
import ./flight { fly }
import ./model { Cost, Model }
import ./notation { known }
import ./pattern { Pattern }
import ./thread { all_threads }

// The catches as woven, and then each line as "stop: opened, lost, left". Stops count from 1.
fn told(pattern: Pattern, course: Course, thread: Thread) -> List<Text> {
  log = fly(pattern, course.route()).log
  lines: List<Text> = entries(log, thread, log.steps.size - 1).map(it => {
    ending = if it.is_freed { ", free" } else { "" }
    "{it.stop + 1}: {it.to_openings}, {it.to_losses}, {it.left}{ending}"
  })

  ["{log.steps[0].cloth.catches(thread)}"] + lines
}

fn told_on(course: Course, thread: Thread) -> List<Text> {
  told(starter(course).pattern(), course, thread)
}

test "the first carpets' threads have these accounts" {
  expect told_on(:thicket, :weft(28)) == ["8", "4: 4, 0, 4", "5: 2, 0, 2, free"]
  expect told_on(:orchard, :weft(3)) == ["12", "3: 0, 4, 8", "5: 0, 4, 4"]
  expect told_on(:orchard, :warp(17)) == ["9"]
  expect told_on(:orchard, :warp(9)) == ["9", "5: 7, 0, 2, free"]
  expect told_on(:tour, :weft(2)) == ["5", "3: 0, 1, 4", "7: 0, 1, 3, free"]
  expect told_on(:tour, :weft(12)) == ["5", "3: 1, 0, 4", "7: 0, 1, 3, free"]
}

test "a thread that was never caught has a line, though it lost nothing" {
  expect told(known("g1r3g1r3-b12b13b12b1b12b3"), :orchard, :weft(1)) == ["0", "1: 0, 0, 0, free"]
}

test "threads that go in one wave cost each other nothing, but do cost the next wave" {
  // Only thread 1 of each 12 ever rises. The others go with the rows, which leaves it nothing.
  sparse = known("g1r2r2r2r2r2r2r2r2r2r2r2-b1b")
  expect told(sparse, :orchard, :weft(0)) == ["3", "1: 0, 0, 3, free"]
  expect told(sparse, :orchard, :warp(0)) == ["35", "1: 0, 35, 0, free"]
}

fn expect_model_agrees(pattern: Pattern, course: Course) {
  log = fly(pattern, course.route()).log
  var model = Model(pattern), expected = List.filled(60, List<Entry>())
  for stop in 0..=log.last().stop {
    for number, cost in model.costs(log.route[stop]) {
      Cost { to_openings, to_losses, left, is_freed } = cost
      if to_openings + to_losses > 0 or is_freed {
        expected[number].push(Entry { stop, to_openings, to_losses, left, is_freed })
      }
    }

    model.meet(log.route[stop])
  }

  expect all_threads().map(thread => entries(log, thread, log.steps.size - 1)) == expected
}

test "any pattern's accounts are as the plain model has them" (pattern: Pattern, course: Course) {
  expect_model_agrees(pattern, course)
}

test "each weave in the book has the plain model's accounts, on each course" {
  expect_model_agrees(Weave.all[each(0..8)].pattern(), Course.all[each(0..5)])
}
