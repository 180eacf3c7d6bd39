// All that happens to a carpet, one step at a time. The page only ever shows a cloth from here.
import ./cloth { Cloth }
import ./lift
import ./obstacle { Fall, Obstacle }
import ./pattern { Pattern }
import ./stretch { Stretch }
import ./thread { Spot, Thread }

pub type Event =
  | woven
  | snagged(List<Stretch>)
  | unraveled(List<Thread>)
  | passed(Obstacle)
  | fell(Obstacle, Fall)

// `stop` is the obstacle's position on the course, and `cloth` is what's left after the event.
pub data Step { stop: Size, event: Event, cloth: Cloth }

pub type Logbook { pub readonly steps: List<Step> where it.size > 0 }
  claim every spot: Spot { @steps[0].cloth.grips(spot) }
  // No crossing is ever turned over.
  claim every step in @steps { step.cloth.pattern == @steps[0].cloth.pattern }
  claim every i in 1..@steps.size { loses_fairly(@steps[i - 1].cloth, @steps[i]) }
  claim every i in 1..@steps.size { opens_fairly(@steps[i - 1].cloth, @steps[i]) }
  claim every step in @steps { is_judged_fairly(step) }

// A thread goes only if too few catches held it a step before. Each loss is written down, and no
// thread comes back.
spec fn loses_fairly(before: Cloth, step: Step) -> Bool {
  every thread: Thread {
    if step.event is :unraveled(lost) and lost.has(thread) {
      before.has(thread) and before.catches(thread) < 4 and not step.cloth.has(thread)
    } else {
      step.cloth.has(thread) == before.has(thread)
    }
  }
}

// A crossing is pulled open only at the end of a stretch that has snagged, and then it stays open.
spec fn opens_fairly(before: Cloth, step: Step) -> Bool {
  every spot: Spot {
    step.cloth.is_open(spot)
      == (before.is_open(spot) or (step.event is :snagged(it) and it.any(one => one.ends_at(spot))))
  }
}

// A carpet is judged by the magic that shows once every loose thread has gone.
spec fn is_judged_fairly(step: Step) -> Bool {
  match step.event {
    :passed(obstacle) => is_settled(step.cloth) and obstacle.ruling(lift.trim(step.cloth)) is none
    :fell(obstacle, fall) =>
      is_settled(step.cloth) and obstacle.ruling(lift.trim(step.cloth)) == fall
    else => true
  }
}

spec fn is_settled(cloth: Cloth) -> Bool {
  every thread: Thread { not cloth.is_loose(thread) }
}

pub fn Logbook.new(take pattern: Pattern) -> Logbook {
  Logbook { steps: [Step { stop: 0, event: :woven, cloth: cloth.weave(pattern) }] }
}

pub fn Logbook.last(self) -> read Step { @steps[@steps.size - 1] }

// Flies into an obstacle, and returns whether the carpet came through.
pub fn Logbook.meet(edit self, stop: Size, obstacle: Obstacle) -> Bool {
  claim @steps.size > old @steps.size and @steps[..old @steps.size] == old @steps
  claim @last().stop == stop
  claim if result { @last().event == :passed(obstacle) } else { @last().event is :fell(_, _) }

  for strike in 0..obstacle.strikes() {
    invariant strike == 0 or is_settled(@last().cloth)

    @snag(stop, obstacle.snags(@last().cloth))
    @unravel(stop)
  }

  fall = obstacle.fall(lift.trim(@last().cloth))
  event: Event = if fall is some(why) { :fell(obstacle, why) } else { :passed(obstacle) }
  @steps.push(Step { stop, event, cloth: @last().cloth })
  fall is none
}

// A snag drags on a stretch, and pulls open the crossing that pins each end.
fn Logbook.snag(edit self, stop: Size, take stretches: List<Stretch>) {
  claim @steps.size >= old @steps.size and @steps[..old @steps.size] == old @steps

  if stretches.is_empty() { return }
  var pulled = @last().cloth
  pulled.pull_open(stretches.flat_map(it => it.pins()))
  @steps.push(Step { stop, event: :snagged(stretches), cloth: pulled })
}

// Loose threads go in waves, since each loss takes catches from the threads that it crossed.
fn Logbook.unravel(edit self, stop: Size) {
  claim is_settled(@last().cloth)
  claim @steps.size >= old @steps.size and @steps[..old @steps.size] == old @steps

  loop {
    decreases @last().cloth.threads_left()

    var left = @last().cloth
    lost = left.shed()
    if lost.is_empty() { return }
    @steps.push(Step { stop, event: :unraveled(lost), cloth: left })
  }
}
