// What the magic yarn does for a cloth: it lifts wherever it shows on top.
import ./cloth { Cloth }
import ./pattern { Pattern }
import ./stretch { Face }
import ./thread { Spot, Thread, all_spots, all_threads, columns, rows }

// The leverage that tips the carpet by one degree. It takes more along its length.
const roll_per_degree = 100
const pitch_per_degree = 150

// Roll is positive when the right edge is the higher one, and pitch when the front is. Both are in
// whole degrees.
pub data Trim { lift: Int, roll: Int, pitch: Int }

pub fn Trim.tilt(self) -> Int { max(@roll.abs(), @pitch.abs()) }

// The thread that's seen on one face. Where the nearer one has gone, the other shows through.
pub fn showing(cloth: Cloth, spot: Spot, face: Face) -> Thread? {
  spec is_raised = cloth.pattern.weft(spot.row).raises[cloth.pattern.warp(spot.column).frame]
  spec is_warp_nearer = if face == :top { is_raised } else { not is_raised }
  spec has_warp = cloth.has(:warp(spot.column))
  spec has_weft = cloth.has(:weft(spot.row))
  claim (result == Thread.warp(spot.column)) == (has_warp and (is_warp_nearer or not has_weft))
  claim (result == Thread.weft(spot.row)) == (has_weft and (not is_warp_nearer or not has_warp))
  claim (result is none) == (not has_warp and not has_weft)

  top = cloth.top_at(spot)
  (upper, lower) = (spot.thread(top), spot.thread(if top == :warp { :weft } else { :warp }))
  (near, far) = if face == :top { (upper, lower) } else { (lower, upper) }
  if cloth.has(near) { near } else if cloth.has(far) { far } else { none }
}

pub fn is_lit(cloth: Cloth, spot: Spot) -> Bool {
  showing(cloth, spot, :top) is some(top) and cloth.yarn(top) == :magic
}

// The rule again, from each magic thread's side: it shows unless another thread covers it.
spec fn glows(cloth: Cloth, spot: Spot) -> Bool {
  (has_warp, has_weft) = (cloth.has(:warp(spot.column)), cloth.has(:weft(spot.row)))
  Pattern { warps, wefts } = cloth.pattern
  (warp, weft) = (warps[spot.column % warps.size], wefts[spot.row % wefts.size])
  is_raised = weft.raises[warp.frame]
  (has_warp and warp.yarn == :magic and (is_raised or not has_weft))
    or (has_weft and weft.yarn == :magic and (not is_raised or not has_warp))
}

// How far a spot is from the middle of the carpet, in half threads.
fn rightward(spot: Spot) -> Int { 2 * spot.column + 1 - columns }
fn forward(spot: Spot) -> Int { rows - 1 - 2 * spot.row }

pub fn trim(cloth: Cloth) -> Trim {
  spec glowing = all_spots().filter(spot => glows(cloth, spot))
  claim result.lift == glowing.size

  // A crossing's leverage is how many more threads lie to one side of it than to the other.
  claim result.roll == glowing.sum(spot => spot.column - (23 - spot.column)) / 100
  claim result.pitch == glowing.sum(spot => (35 - spot.row) - spot.row) / 150

  lit = all_spots().filter(spot => is_lit(cloth, spot))
  Trim {
    lift: lit.size,
    roll: lit.sum(rightward) / roll_per_degree,
    pitch: lit.sum(forward) / pitch_per_degree,
  }
}

// Wool, and magic yarn that has blown away, neither lift a carpet nor tip it.
pub proof fn no_lift_without_magic(cloth: Cloth) {
  require every thread: Thread { not cloth.has(thread) or cloth.yarn(thread) != :magic }
  claim trim(cloth) == Trim { lift: 0, roll: 0, pitch: 0 }
}

// The length of magic yarn that was woven in, in crossings, whether it shows or not.
pub fn magic_used(cloth: Cloth) -> Int {
  claim result == magic_needed(cloth.pattern)

  all_threads().filter(thread => cloth.yarn(thread) == :magic).sum(thread => thread.length())
}

pub spec fn magic_needed(pattern: Pattern) -> Int {
  all_threads().sum(thread => match thread {
    :warp(column) => if pattern.warps[column % pattern.warps.size].yarn == :magic { 36 } else { 0 }
    :weft(row) => if pattern.wefts[row % pattern.wefts.size].yarn == :magic { 24 } else { 0 }
  })
}
