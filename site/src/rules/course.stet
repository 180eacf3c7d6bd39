// The five courses. Each of the first four has one thing to teach, and the last asks for them all.
import ./cloth { weave }
import ./flight { Flight }
import ./lift
import ./obstacle { Obstacle, Patch }
import ./pattern { Pattern }
import ./thread { columns, rows }

// `spool` is the length of magic yarn that a carpet may use, in crossings.
pub table Course | title: Str      | spool: Int {
  orchard        | "Orchard Hop"   | 432
  thicket        | "Thorn Valley"  | 432
  strait         | "Windy Strait"  | 432
  bazaar         | "Needle Bazaar" | 360
  tour           | "Grand Tour"    | 576
}

const left_side = Patch { left: 0, right: 7, front: 0, back: rows }
const right_side = Patch { left: 17, right: columns, front: 0, back: rows }
const spine = Patch { left: 8, right: 16, front: 0, back: rows }
const nose = Patch { left: 0, right: columns, front: 0, back: 11 }
const tail = Patch { left: 0, right: columns, front: 25, back: rows }

pub fn Course.route(self) -> List<Obstacle> {
  between: List<Obstacle> = match self {
    :orchard => [:wall(230), :crows(6, left_side), :star(340), :crows(6, spine), :wall(270)]
    :thicket => [
      :thorns(4, tail),
      :wall(260),
      :thorns(4, right_side),
      :crows(8, spine),
      :star(370),
      :wall(330),
    ]
    :strait => [
      :gust(3, :left),
      :crows(7, tail),
      :gust(3, :front),
      :star(355),
      :gust(3, :right),
      :wall(310),
    ]
    :bazaar => [:gate(5), :crows(7, right_side), :gate(2), :star(295), :wall(250), :gate(0)]
    :tour => [
      :thorns(5, left_side),
      :gust(3, :right),
      :crows(6, nose),
      :gate(3),
      :thorns(5, spine),
      :gust(3, :left),
      :star(450),
      :wall(400),
    ]
  }

  [Obstacle.take_off] + between + [Obstacle.home]
}

pub fn Course.has_yarn_for(self, pattern: Pattern) -> Bool {
  claim result == (lift.magic_needed(pattern) <= @spool)

  lift.magic_used(weave(pattern)) <= @spool
}

// Returns none if the pattern needs more magic yarn than the spool holds.
pub fn Course.attempt(self, pattern: Pattern) -> Flight? {
  claim never panics
  claim (result is none) == (lift.magic_needed(pattern) > @spool)
  claim if result is some(flown) {
    flown.log.pattern() == pattern and flown.log.route == @route()
  }

  if @has_yarn_for(pattern) { flight.fly(pattern, @route()) } else { none }
}
