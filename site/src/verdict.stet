// How a flight is summed up, and what to try next.
import ./rules/cloth { Cloth, min_catches }
import ./rules/flight { Flight }
import ./rules/lift
import ./rules/obstacle { Fall, Obstacle, max_tilt, min_lift }
import ./rules/stretch { Stretch }
import ./rules/thread { Thread }
import ./story

pub fn title(flight: Flight) -> Str {
  match flight.awards().size {
    0 => if flight.log.last().stop == 0 { "It fell at take-off" } else { "It fluttered down" }
    3 => "A masterpiece"
    else => if flight.remains().lost_threads().is_empty() {
      "Safely home"
    } else {
      "Home in tatters"
    }
  }
}

pub fn summary(flight: Flight) -> Text {
  trim = lift.trim(flight.remains())
  ending = if flight.fall() is some(fall) {
    story.explain(fall, trim)
  } else {
    "Landed with {trim.lift} lift."
  }

  lost = flight.remains().lost_threads().size
  if lost == 0 { ending } else { "{ending} Lost {lost.with_noun("thread", "threads")}." }
}

// `woven` is the lift or the tilt that the carpet left the loom with.
data Miss { fall: Fall, woven: Int, limit: Int }

// How a carpet that lost threads would have failed at the same stop without any damage.
fn miss_as_woven(flight: Flight) -> Miss? {
  spec as_woven = lift.trim(flight.log.steps[0].cloth)
  claim (result is not none)
    == ((any thread: Thread { not flight.remains().has(thread) })
      and flight.log.last().event is :fell(at, _)
      and at.ruling(as_woven) is not none)

  // The player is never told of a limit that their weave meets.
  claim if result is some(miss) and flight.log.last().event is :fell(at, _) {
    match miss.fall {
      :sank => miss.woven == as_woven.lift < miss.limit == 150
      :overturned => 20 == miss.limit < miss.woven == as_woven.tilt()
      :hit_wall => miss.woven == as_woven.lift < miss.limit and at == :wall(miss.limit)
      :clipped_gate => miss.limit < miss.woven == as_woven.tilt() and at == :gate(miss.limit)
    }
  }

  :fell(obstacle, _) = flight.log.last().event else return none
  if flight.remains().lost_threads().is_empty() { return none }
  trim = lift.trim(flight.woven())
  fall = try obstacle.fall(trim)
  match (fall, obstacle) {
    (:hit_wall, :wall(limit)) => Miss { fall, woven: trim.lift, limit }
    (:clipped_gate, :gate(limit)) => Miss { fall, woven: trim.tilt(), limit }
    (:sank, _) => Miss { fall, woven: trim.lift, limit: min_lift }
    else => Miss { fall, woven: trim.tilt(), limit: max_tilt }
  }
}

// This comes before the advice, since mending the snags alone wouldn't save such a carpet.
pub fn shortfall(flight: Flight) -> Text? {
  Miss { fall, woven, limit } = try miss_as_woven(flight)
  "Even undamaged, this carpet " + match fall {
    :sank => "has {woven} lift, and it takes {limit} to stay up."
    :overturned => "tilts {woven}°, and it can bear {limit}°."
    :hit_wall => "has {woven} lift, for a wall of {limit}."
    :clipped_gate => "tilts {woven}°, where the gate allows {limit}°."
  }
}

// Points at the first thing that went wrong. It's none if nothing did.
pub fn advice(flight: Flight) -> Text? {
  if flight.log.steps.first_where(step => step.event is :unraveled(_)) is some(first_loss) {
    return remedy(culprit(flight.woven(), flight.log.route[..first_loss.stop + 1]))
  }

  match flight.fall() {
    some(:overturned | :clipped_gate) =>
      "Show more magic toward the side that hangs low, or less toward the other."
    some(:sank | :hit_wall) => "Keep the magic threads on top for more of their crossings."
    none if flight.awards().has(:star) => none
    none => "For the star, keep the magic on top for longer, but not so long that it snags."
  }
}

// Which obstacle to give advice about, of those that a carpet met before it first lost a thread.
// The last may only have taken a stretch that an earlier one pulled open.
fn culprit(woven: Cloth, met: [Obstacle]) -> Obstacle {
  // The player is never sent to look for a stretch that isn't in their pattern.
  claim if met.any(it => finds_flaw(it, woven)) {
    met.has(result) and finds_flaw(result, woven)
  } else {
    result == :take_off
  }

  claim if met.last() is some(last) and finds_flaw(last, woven) { result == last }

  met.last_where(it => not it.snags(woven).is_empty()) else Obstacle.take_off
}

spec fn finds_flaw(obstacle: Obstacle, woven: Cloth) -> Bool {
  any stretch: Stretch { obstacle.takes(woven, stretch) }
}

fn remedy(obstacle: Obstacle) -> Text {
  match obstacle {
    :crows(reach, _) => {
      "Between the pink dots on the loom, yarn stays on top for {reach} crossings or more. "
        + "Click a crossing there to tuck it under."
    }
    :thorns(reach, _) => {
      "Thorns take the underside, which “Turn over” shows. Between the pink dots on the loom, yarn "
        + "stays under for {reach} crossings or more. Bring it up sooner."
    }
    :gust(reach, edge) => {
      "Weave the {edge.name} edge tightly, so that it never stays over or under for {reach} "
        + "crossings in a row."
    }
    else => {
      "Each thread needs at least {min_catches} catches: places where it goes from over to "
        + "under, or back. The marked ones had too few."
    }
  }
}
