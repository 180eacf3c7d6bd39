// The loom's settings: a small block of threads that repeats across and along the carpet.
//
// Weavers call the lengthwise threads the warp, and the crosswise threads the weft. Each warp
// thread is tied to one frame. For each weft thread some frames rise, and it passes under those.

pub const frame_count = 6
pub const min_repeat = 2
pub const max_repeat = 12

pub type Frame = Int where 0 <= it < frame_count

// Only magic yarn gives lift. The others are wool, and differ in nothing but their dye.
pub type Yarn = magic | madder | indigo | jade | ash

pub type Way = warp | weft

pub data Warp { frame: Frame, yarn: Yarn }
pub data Weft { raises: [Bool; frame_count], yarn: Yarn }

pub data Pattern {
  warps: List<Warp> where min_repeat <= it.size <= max_repeat,
  wefts: List<Weft> where min_repeat <= it.size <= max_repeat,
}

// How many threads run one way in the repeat.
pub fn Pattern.size(self, way: Way) -> Size {
  if way == :warp { @warps.size } else { @wefts.size }
}

// Here and below, a column or a row past the end of the repeat starts it again.
pub fn Pattern.warp(self, column: Size) -> Warp { @warps[column % @warps.size] }
pub fn Pattern.weft(self, row: Size) -> Weft { @wefts[row % @wefts.size] }

// Which thread lies on top where a column meets a row.
pub fn Pattern.top_at(self, column: Size, row: Size) -> Way {
  spec frame = @warps[column % @warps.size].frame
  claim (result == :warp) == @wefts[row % @wefts.size].raises[frame]

  if @weft(row).raises[@warp(column).frame] { :warp } else { :weft }
}

// No setting can part two threads that share a frame.
pub proof fn frames_rise_whole(pattern: Pattern, a: Size, b: Size, row: Size) {
  require pattern.warp(a).frame == pattern.warp(b).frame
  claim pattern.top_at(a, row) == pattern.top_at(b, row)
}

// Raises a frame for one weft thread, or lowers it if it was raised.
pub fn Pattern.toggle(edit self, row: Size, frame: Frame) {
  require row < @wefts.size

  // Just the crossings of that frame in that row turn over.
  claim @warps == old @warps and @wefts.size == old @wefts.size
  claim every y in 0..@wefts.size {
    every x in 0..@warps.size {
      (@top_at(x, y) != (old self).top_at(x, y)) == (y == row and @warps[x].frame == frame)
    }
  }

  @wefts[row].raises[frame] = not @wefts[row].raises[frame]
}

// Adds a thread to the end of the repeat, unless it's full. The new one copies the first.
pub fn Pattern.grow(edit self, way: Way) {
  if @size(way) == max_repeat { return }
  match way {
    :warp => @warps.push(@warp(0))
    :weft => @wefts.push(@weft(0))
  }
}

// Takes the last thread off the repeat, unless it's as small as it can be.
pub fn Pattern.shrink(edit self, way: Way) {
  if @size(way) == min_repeat { return }
  match way {
    :warp => @warps.truncate(@warps.size - 1)
    :weft => @wefts.truncate(@wefts.size - 1)
  }
}

// Left and right are the loom's, and forward is toward row 0.
pub table Direction | way: Way {
  left              | :warp
  right             | :warp
  forward           | :weft
  back              | :weft
}

// Starts the repeat one thread later or earlier. The thread at one end goes round to the other.
pub fn Pattern.slide(edit self, direction: Direction) {
  claim is_slid(self, old self, direction)

  // No thread or row is added, dropped or altered.
  claim is_permutation(@warps, old @warps) and is_permutation(@wefts, old @wefts)

  (across, along) = (@warps.size, @wefts.size)
  match direction {
    :left => @warps = List.filled_by(across, i => @warp(i + 1))
    :right => @warps = List.filled_by(across, i => @warp(i + across - 1))
    :forward => @wefts = List.filled_by(along, i => @weft(i + 1))
    :back => @wefts = List.filled_by(along, i => @weft(i + along - 1))
  }
}

pub spec fn is_slid(after: Pattern, before: Pattern, direction: Direction) -> Bool {
  match direction {
    :left => after.wefts == before.wefts and after.warps == first_to_last(before.warps)
    :right => after.wefts == before.wefts and before.warps == first_to_last(after.warps)
    :forward => after.warps == before.warps and after.wefts == first_to_last(before.wefts)
    :back => after.warps == before.warps and before.wefts == first_to_last(after.wefts)
  }
}

spec fn first_to_last<T>(threads: [T]) -> [T] {
  require not threads.is_empty()

  threads[1..] + threads[..1]
}

pub proof fn opposite_slides_cancel(
  start: Pattern,
  slid: Pattern,
  end: Pattern,
  there: Direction,
  back: Direction,
) {
  require there.way == back.way and there != back
  require is_slid(slid, start, there) and is_slid(end, slid, back)
  claim end == start
}
