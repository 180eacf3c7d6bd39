import ../rules/flight { fly }
import ../rules/notation { known }

test "an obstacle stirs only for a carpet that gets to it" {
  flown = Timeline(fly(known("g1r2r1g2-b1b2"), Course.orchard.route()))
  scene = Scene {
    course: :orchard,
    cloth: flown.flight.remains(),
    timeline: flown,
    time: 9.0,
    clock: 0.0,
  }

  expect scene.since(1) == 9.0 - flown.arrival(1)
  expect scene.since(2) == -F64.infinity() and not scene.picks_star()
}

test "a carpet with too little lift stays on the roof" {
  for (code, resting) in [("g1r2r1r2-b1b2", 1.0), ("g1r2r1g2-b1b2", 0.0)] {
    woven = cloth.weave(known(code))
    scene = Scene { course: :orchard, cloth: woven, timeline: none, time: 0.0, clock: 0.0 }
    expect scene.pose().resting == resting
  }
}
