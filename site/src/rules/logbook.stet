// All that happens to a carpet, one step at a time. The page only ever shows a cloth from here.
import ./cloth { Cloth }
import ./lift
import ./obstacle { Fall, Obstacle }
import ./pattern { Pattern }
import ./stretch { Stretch }
import ./thread { Spot, Thread, all_threads }

pub type Event =
  | woven
  | snagged(List<Stretch>)
  | unraveled(List<Thread>)
  | passed(Obstacle)
  | fell(Obstacle, Fall)

// `stop` is the obstacle's position on the route, `strikes` is how many times it has struck so far,
// and `cloth` is what's left after the event.
pub data Step { stop: Size, strikes: Size, event: Event, cloth: Cloth }

pub type Logbook {
  pub readonly route: List<Obstacle>,
  pub readonly steps: List<Step> where it.size > 0,
}
  claim @steps[0].event == :woven and @steps[0].stop == 0 and @steps[0].strikes == 0
  claim every spot: Spot { @steps[0].cloth.grips(spot) }
  // No crossing is ever turned over.
  claim every step in @steps { step.cloth.pattern == @steps[0].cloth.pattern }
  claim every i in 1..@steps.size { keeps_to(@route, @steps[i - 1], @steps[i]) }
  claim every i in 1..@steps.size { strikes_fairly(@route, @steps[i - 1], @steps[i]) }
  claim every i in 1..@steps.size { loses_fairly(@steps[i - 1].cloth, @steps[i]) }
  claim every i in 1..@steps.size { opens_fairly(@steps[i - 1].cloth, @steps[i]) }
  claim every i in 1..@steps.size { counts_fairly(@steps[i - 1].cloth, @steps[i]) }
  claim every step in @steps { is_judged_fairly(step) }

// The stops come in order, each ends in a pass or a fall at its own obstacle, and a fall is the
// end.
spec fn keeps_to(route: [Obstacle], before: Step, step: Step) -> Bool {
  is_at(before, step.stop) and step.stop < route.size and match step.event {
    :woven => false
    :passed(obstacle) | :fell(obstacle, _) => obstacle == route[step.stop]
    else => true
  }
}

// Whether this is the stop that the carpet has to deal with after the step.
spec fn is_at(step: Step, stop: Int) -> Bool {
  match step.event {
    :passed(_) => stop == step.stop + 1
    :fell(_, _) => false
    else => stop == step.stop
  }
}

// A snag is of just what that stop's obstacle takes. A gust strikes three times and anything else
// once, unless there's nothing to take, and loose threads go between one strike and the next.
spec fn strikes_fairly(route: [Obstacle], before: Step, step: Step) -> Bool {
  obstacle = route.get(step.stop) else return false
  (made, due) = (strikes_at(before, step.stop), if obstacle is :gust(_, _) { 3 } else { 1 })
  match step.event {
    :snagged(stretches) => {
      (every it: Stretch { stretches.has(it) == obstacle.takes(before.cloth, it) })
        and not stretches.is_empty()
        and made < due
        and step.strikes == made + 1
        and (made == 0 or is_settled(before.cloth))
    }
    :unraveled(_) => step.strikes == max(made, 1) and (made > 0 or is_safe(before.cloth, obstacle))
    else => made == due or is_safe(before.cloth, obstacle)
  }
}

spec fn strikes_at(step: Step, stop: Int) -> Int {
  if step.stop == stop { step.strikes } else { 0 }
}

spec fn is_safe(cloth: Cloth, obstacle: Obstacle) -> Bool {
  every stretch: Stretch { not obstacle.takes(cloth, stretch) }
}

// A thread goes only if too few catches held it a step before, and all such threads go together.
// Each loss is written down, and no thread comes back.
spec fn loses_fairly(before: Cloth, step: Step) -> Bool {
  every thread: Thread {
    if step.event is :unraveled(lost) {
      lost.has(thread) == (before.has(thread) and before.catches(thread) < 4)
        and step.cloth.has(thread) == (before.has(thread) and not lost.has(thread))
    } else {
      step.cloth.has(thread) == before.has(thread)
    }
  }
}

// The log tells of a loss only when there is one, and counts each thread once.
spec fn counts_fairly(before: Cloth, step: Step) -> Bool {
  :unraveled(lost) = step.event else return true
  0 < lost.size == all_threads().count(thread => before.is_loose(thread))
}

// A crossing is pulled open only at the end of a stretch that has snagged, and then it stays open.
spec fn opens_fairly(before: Cloth, step: Step) -> Bool {
  every spot: Spot {
    step.cloth.is_open(spot)
      == (before.is_open(spot) or (step.event is :snagged(it) and it.any(one => one.ends_at(spot))))
  }
}

// A carpet is judged by the magic that shows once every loose thread has gone.
spec fn is_judged_fairly(step: Step) -> Bool {
  match step.event {
    :passed(obstacle) => is_settled(step.cloth) and obstacle.ruling(lift.trim(step.cloth)) is none
    :fell(obstacle, fall) =>
      is_settled(step.cloth) and obstacle.ruling(lift.trim(step.cloth)) == fall
    else => true
  }
}

spec fn is_settled(cloth: Cloth) -> Bool {
  every thread: Thread { not cloth.is_loose(thread) }
}

pub fn Logbook.new(take pattern: Pattern, take route: List<Obstacle>) -> Logbook {
  Logbook {
    route,
    steps: [Step { stop: 0, strikes: 0, event: :woven, cloth: cloth.weave(pattern) }],
  }
}

// The pattern that flew.
pub fn Logbook.pattern(self) -> read Pattern {
  claim every step in @steps { step.cloth.pattern == result }

  @steps[0].cloth.pattern
}

pub fn Logbook.last(self) -> read Step { @steps[@steps.size - 1] }

// Over any number of steps, the stops go forward and nothing is mended.
pub proof fn nothing_mends(log: Logbook, last: Int) {
  require 0 <= last < log.steps.size
  claim every j in 0..=last {
    every i in 0..=j { leads_to(log.steps[i], log.steps[j]) }
  }

  if last > 0 {
    nothing_mends(log, last - 1)
    prove leads_to(log.steps[last - 1], log.steps[last])
  }
}

pub spec fn leads_to(earlier: Step, later: Step) -> Bool {
  earlier.stop <= later.stop
    and (every thread: Thread { earlier.cloth.has(thread) or not later.cloth.has(thread) })
    and (every spot: Spot { later.cloth.is_open(spot) or not earlier.cloth.is_open(spot) })
}

// Flies into the next obstacle, and returns whether the carpet came through.
pub fn Logbook.meet(edit self, stop: Size) -> Bool {
  proved require @has_logged(stop, 0)
  claim @continues(old self) and @steps.size > old @steps.size
  claim @last().stop == stop
  claim if result { @last().event == :passed(@route[stop]) } else { @last().event is :fell(_, _) }

  obstacle = @route[stop]
  for strike in 0..obstacle.strikes() {
    invariant @continues(old self) and (strike == 0 or is_settled(@last().cloth))

    // A strike that finds nothing leaves no step, and neither do those after it.
    invariant @has_logged(stop, strike) or (strike > 0 and @is_safe_at(stop))

    @snag(stop, strike + 1)
    @unravel(stop, strike + 1)
  }

  fall = obstacle.fall(lift.trim(@last().cloth))
  event: Event = if fall is some(why) { :fell(obstacle, why) } else { :passed(obstacle) }
  @steps.push(Step { stop, strikes: obstacle.strikes(), event, cloth: @last().cloth })
  fall is none
}

spec fn Logbook.continues(self, earlier: Logbook) -> Bool {
  @route == earlier.route
    and @steps.size >= earlier.steps.size
    and @steps[..earlier.steps.size] == earlier.steps
}

spec fn Logbook.has_logged(self, stop: Size, strikes: Int) -> Bool {
  stop < @route.size and is_at(@last(), stop) and strikes_at(@last(), stop) == strikes
}

spec fn Logbook.is_safe_at(self, stop: Size) -> Bool {
  stop < @route.size and is_at(@last(), stop) and is_safe(@last().cloth, @route[stop])
}

// A snag drags on a stretch, and pulls open the crossing that pins each end.
fn Logbook.snag(edit self, stop: Size, strikes: Size) {
  proved require @has_logged(stop, strikes - 1) or @is_safe_at(stop)
  proved require strikes <= @route[stop].strikes() and (strikes == 1 or is_settled(@last().cloth))
  claim @continues(old self)

  stretches = @route[stop].snags(@last().cloth)
  if stretches.is_empty() { return }
  var pulled = @last().cloth
  pulled.pull_open(stretches.flat_map(it => it.pins()))
  @steps.push(Step { stop, strikes, event: :snagged(stretches), cloth: pulled })
}

// Loose threads go in waves, since each loss takes catches from the threads that it crossed.
fn Logbook.unravel(edit self, stop: Size, strikes: Size) {
  spec was_settled = is_settled(old @last().cloth)
  proved require is_settled(@last().cloth)
    or (strikes > 0 and @has_logged(stop, strikes))
    or (strikes == 1 and @has_logged(stop, 0) and @is_safe_at(stop))
  claim @continues(old self) and is_settled(@last().cloth)
  claim if was_settled { @steps == old @steps } else { @has_logged(stop, strikes) }

  loop {
    decreases @last().cloth.threads_left()
    invariant @steps == old @steps or (not was_settled and @has_logged(stop, strikes))

    var left = @last().cloth
    lost = left.shed()
    if lost.is_empty() { return }
    @steps.push(Step { stop, strikes, event: :unraveled(lost), cloth: left })
  }
}
