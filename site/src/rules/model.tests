// A second, plain version of the rules, which shares no code with the first. It keeps a square of
// paper for each crossing, and pulls loose threads out one at a time, where the real one has waves.
import ./flight { Award }
import ./obstacle { Fall, Obstacle }
import ./pattern { Pattern }

data Crossing { warp_is_up: Bool, is_open: Bool = false }

// Threads 0 to 23 are the warp, and 24 to 59 the weft.
pub type Model {
  grid: List<List<Crossing>>,
  is_magic: List<Bool>,
  pub readonly is_gone: List<Bool>,
  pub readonly fall: Fall? = none,
  has_star: Bool = false,
}

pub fn Model.new(pattern: Pattern) -> Model {
  warps = List.filled_by(24, x => pattern.warps[x % pattern.warps.size])
  wefts = List.filled_by(36, y => pattern.wefts[y % pattern.wefts.size])
  Model {
    grid: wefts.map(weft => warps.map(warp => Crossing { warp_is_up: weft.raises[warp.frame] })),
    is_magic: warps.map(it => it.yarn == :magic) + wefts.map(it => it.yarn == :magic),
    is_gone: List.filled(60, false),
  }
}

fn path(thread: Int) -> List<(Int, Int)> {
  if thread < 24 {
    List.filled_by(36, y => (thread, Int(y)))
  } else {
    List.filled_by(24, x => (Int(x), thread - 24))
  }
}

// A letter for each crossing: "o" for over, "u" for under, and "." where nothing grips.
fn Model.spell(self, thread: Int) -> Text {
  letters: List<Text> = path(thread).map(((x, y)) => {
    crossing = @grid[y][x]
    if crossing.is_open or @is_gone[x] or @is_gone[24 + y] { return "." }
    if crossing.warp_is_up == (thread < 24) { "o" } else { "u" }
  })

  letters.join("")
}

fn Model.threads_left(self) -> List<Int> {
  List.filled_by(60, i => Int(i)).filter(i => not @is_gone[i])
}

fn Model.catches(self, thread: Int) -> Int {
  word = @spell(thread).replace(".", "")
  (word.replace("ou", "!") + word.replace("uo", "!")).bytes.count(letter => letter == '!')
}

fn Model.is_loose(self, thread: Int) -> Bool { @catches(thread) < 4 }

// The crossings at the ends of each long run between `pin` letters, if the run passes a place
// that's hit.
fn Model.pins(
  self,
  thread: Int,
  pin: Str,
  reach: Int,
  is_hit: fn(Int, Int) -> Bool,
) -> List<(Int, Int)> {
  places = path(thread)
  var found = List<(Int, Int)>(), start = 0
  for run in @spell(thread).split_text(pin) {
    end = start + run.size
    if run.size >= reach and places[start..end].any(((x, y)) => is_hit(x, y)) {
      if start > 0 { found.push(places[start - 1]) }
      if end < places.size { found.push(places[end]) }
    }

    start = end + 1
  }

  found
}

fn Model.pulled_by(self, obstacle: Obstacle) -> List<(Int, Int)> {
  left = @threads_left()
  match obstacle {
    :crows(reach, at) | :thorns(reach, at) => left.flat_map(thread => {
      pin = if obstacle is :crows(_, _) { "u" } else { "o" }
      @pins(thread, pin, reach, (x, y) => at.left <= x < at.right and at.front <= y < at.back)
    })
    :gust(reach, edge) => {
      outer = match edge {
        :left => left.first_where(thread => thread < 24)
        :right => left.last_where(thread => thread < 24)
        :front => left.first_where(thread => thread >= 24)
      }

      thread = outer else return []
      @pins(thread, "u", reach, (_, _) => true) + @pins(thread, "o", reach, (_, _) => true)
    }
    else => []
  }
}

fn Model.suffer(edit self, obstacle: Obstacle) {
  for _ in 0..(if obstacle is :gust(_, _) { 3 } else { 1 }) {
    pulled = @pulled_by(obstacle)
    for (x, y) in pulled { @grid[y][x].is_open = true }
    loop {
      loose = @threads_left().first_where(thread => @is_loose(thread)) else break
      @is_gone[loose] = true
    }
  }
}

pub data Cost { to_openings: Int = 0, to_losses: Int = 0, left: Int, is_freed: Bool = false }

// What an obstacle would cost each of the 60 threads, in catches. Here the waves do matter.
pub fn Model.costs(self, obstacle: Obstacle) -> List<Cost> {
  var next = copy self, costs = List.filled_by(60, thread => Cost { left: @catches(thread) })
  for _ in 0..(if obstacle is :gust(_, _) { 3 } else { 1 }) {
    pulled = next.pulled_by(obstacle)
    for (x, y) in pulled { next.grid[y][x].is_open = true }
    for thread in next.threads_left() {
      left = next.catches(thread)
      costs[thread].to_openings += costs[thread].left - left
      costs[thread].left = left
    }

    loop {
      wave = next.threads_left().filter(thread => costs[thread].left < 4)
      if wave.is_empty() { break }
      for thread in wave {
        next.is_gone[thread] = true
        costs[thread].is_freed = true
      }

      for thread in next.threads_left() {
        left = next.catches(thread)
        costs[thread].to_losses += costs[thread].left - left
        costs[thread].left = left
      }
    }
  }

  costs
}

// The lift, the roll and the pitch.
pub fn Model.trim(self) -> (Int, Int, Int) {
  var lift = 0, roll = 0, pitch = 0
  for y in 0..36 {
    for x in 0..24 {
      layers = if @grid[y][x].warp_is_up { [x, 24 + y] } else { [24 + y, x] }
      seen = layers.first_where(thread => not @is_gone[thread]) else continue
      if not @is_magic[seen] { continue }
      lift += 1
      roll += x - (23 - x)
      pitch += (35 - y) - y
    }
  }

  (lift, roll / 100, pitch / 150)
}

pub fn Model.is_open(self, x: Int, y: Int) -> Bool { @grid[y][x].is_open }

pub fn Model.meet(edit self, obstacle: Obstacle) {
  @suffer(obstacle)
  (lift, roll, pitch) = @trim()
  tilt = max(max(roll, -roll), max(pitch, -pitch))
  match obstacle {
    :wall(height) if lift < height => @fall = :hit_wall
    :gate(allowed) if tilt > allowed => @fall = :clipped_gate
    :star(height) if lift >= height => @has_star = true
    else => {}
  }

  // A carpet that can't fly at all never gets as far as the wall or the gate.
  if tilt > 20 { @fall = :overturned }
  if lift < 150 { @fall = :sank }
}

pub fn Model.awards(self) -> List<Award> {
  if @fall is not none { return [] }
  var won: List<Award> = [:home]
  if not @is_gone.has(true) { won.push(:whole) }
  if @has_star { won.push(:star) }
  won
}
