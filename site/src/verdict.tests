import ./rules/course { Course }
import ./rules/flight { fly }
import ./rules/notation { known }
import ./rules/obstacle { Obstacle, Patch }
import ./rules/stretch

// The title, and the first words of the advice.
fn judged(code: Str, obstacle: Obstacle) -> Text {
  flight = fly(known(code), [:take_off, obstacle, :home])
  "{title(flight)}: {(advice(flight) else "").first_bytes(15)}"
}

test "the advice fits what went wrong first" {
  expect judged("g1g2-b1b2", :star(432)) == "A masterpiece: "
  expect judged("g1g2-b1b2", :star(433)) == "Safely home: For the star, k"
  expect judged("g1g2-b1b2", :wall(433)) == "It fluttered down: Keep the magic "
  expect judged("g1g2r1r2-b1b2", :gate(0)) == "It fluttered down: Show more magic"
  expect judged("g1g2-b12b12", :star(1)) == "It fell at take-off: Each thread nee"
  expect judged("g1g2g3g4-b123b234b134b124", :gust(3, :front)) == "Home in tatters: Weave the front"
}

test "the advice tells a snag on top from one underneath" {
  side = Patch { left: 0, right: 2, front: 0, back: 36 }
  expect judged("g1g2g3g4-b123b234b134b124", :crows(3, side)).ends_with("Between the pin")
  expect judged("r1r2r3r4-g1g2g3g4", :thorns(3, side)).ends_with("Thorns take the")
}

test "crows aren't blamed for a stretch that a gust made" {
  // Nothing in this pattern is on top for the 7 crossings that the strait's crows need.
  pattern = known("r2g1g1r3-b23b12b13b124b13b1b23b34b23")
  flight = fly(pattern, Course.strait.route())
  expect stretch.longest(stretch.on_face(flight.woven(), :top)) < 7
  expect (advice(flight) else "").first_bytes(19) == "Weave the left edge"
}

fn shortfall_at(code: Str, obstacle: Obstacle) -> Text? {
  shortfall(fly(known(code), [:take_off, :gust(3, :right), obstacle, :home]))
}

test "a shortfall is told only of a carpet that lost threads, and would have fallen there anyway" {
  // The gust takes threads from this twill, which has 648 lift, and none from the plain weave.
  twill = "g1g2g3g4-b123b234b134b124"
  expect shortfall_at(twill, :wall(649))
    == "Even undamaged, this carpet has 648 lift, for a wall of 649."
  expect shortfall_at(twill, :wall(648)) is none and shortfall_at(twill, :gate(0)) is none
  expect shortfall_at(twill, :star(649)) is none and shortfall_at("g1g2-b1b2", :wall(649)) is none
}

test "a shortfall can be of what it takes to fly at all" {
  // The last thread of each is never raised, and goes at take-off.
  expect shortfall_at("g1r2r1r3-b1b2", :home)
    == "Even undamaged, this carpet has 108 lift, and it takes 150 to stay up."
  expect shortfall_at("g1g1g1g1g1g1r2r3r2r3r2r4-b12b13b12b13b12b3", :home)
    == "Even undamaged, this carpet tilts 21°, and it can bear 20°."
}
