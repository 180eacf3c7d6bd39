// The uncaught stretches of a thread, which weavers call floats. They're what snags and frays.
import ./cloth { Cloth }
import ./thread { Column, Row, Spot, Thread, all_threads, columns, rows }

pub type Face = top | underside
pub type Edge = left | right | front

// The steps `from` up to but not including `to` of a thread, where nothing pins it to one face.
pub data Stretch { thread: Thread, from: Size, to: Size } where from < to <= thread.length()

pub fn Stretch.length(self) -> Size { @to - @from }

pub fn Stretch.spots(self) -> List<Spot> {
  claim every spot: Spot { result.has(spot) == @passes(spot) }

  List.filled_by(@length(), i => @thread.spot(@from + i))
}

pub spec fn Stretch.passes(self, spot: Spot) -> Bool {
  match @thread {
    :warp(column) => spot.column == column and @from <= spot.row < @to
    :weft(row) => spot.row == row and @from <= spot.column < @to
  }
}

// The crossings that hold a stretch down at each end, unless it runs off the carpet there.
pub fn Stretch.pins(self) -> List<Spot> {
  claim every spot: Spot { result.has(spot) == @ends_at(spot) }

  var pins = List<Spot>()
  if @from > 0 { pins.push(@thread.spot(@from - 1)) }
  if @to < @thread.length() { pins.push(@thread.spot(@to)) }
  pins
}

// Whether the spot is on the stretch's thread, just before it or just after.
pub spec fn Stretch.ends_at(self, spot: Spot) -> Bool {
  match @thread {
    :warp(column) => spot.column == column and (spot.row == @from - 1 or spot.row == @to)
    :weft(row) => spot.row == row and (spot.column == @from - 1 or spot.column == @to)
  }
}

// A thread can't be lifted off a face where another thread grips it from that side.
fn is_pinned(cloth: Cloth, thread: Thread, face: Face, step: Size) -> Bool {
  require step < thread.length()

  spec crossing = thread.spot(step)
  spec lies_under = match thread {
    :warp(_) => cloth.top_at(crossing) == :weft
    :weft(_) => cloth.top_at(crossing) == :warp
  }

  claim result
    == (cloth.grips(crossing) and (if face == :top { lies_under } else { not lies_under }))

  spot = thread.spot(step)
  is_on_top = cloth.top_at(spot) == thread.way()
  cloth.grips(spot) and is_on_top != (face == :top)
}

// Whether nothing pins the stretch, and it can't be made longer at either end.
pub spec fn is_whole(cloth: Cloth, face: Face, stretch: Stretch) -> Bool {
  Stretch { thread, from, to } = stretch
  (every step in from..to { not is_pinned(cloth, thread, face, step) })
    and (from == 0 or is_pinned(cloth, thread, face, from - 1))
    and (to == thread.length() or is_pinned(cloth, thread, face, to))
}

pub fn along(cloth: Cloth, thread: Thread, face: Face) -> List<Stretch> {
  claim every stretch in result { stretch.thread == thread and is_whole(cloth, face, stretch) }

  // None is missed.
  claim every stretch: Stretch {
    if stretch.thread == thread and is_whole(cloth, face, stretch) { result.has(stretch) }
  }

  claim every step in 0..thread.length() {
    is_pinned(cloth, thread, face, step) or result.any(it => it.from <= step < it.to)
  }

  var found = List<Stretch>(), from = 0
  for to in 0..=thread.length() {
    invariant 0 <= from <= to and (to <= thread.length() or from == to)
    invariant from == 0 or from > thread.length() or is_pinned(cloth, thread, face, from - 1)
    invariant every step in from..to { not is_pinned(cloth, thread, face, step) }
    invariant every step in 0..min(from, thread.length()) {
      is_pinned(cloth, thread, face, step) or found.any(it => it.from <= step < it.to)
    }

    if to < thread.length() and not is_pinned(cloth, thread, face, to) { continue }
    if from < to { found.push(Stretch { thread, from, to }) }
    from = to + 1
  }

  found
}

pub fn on_face(cloth: Cloth, face: Face) -> List<Stretch> {
  claim every stretch: Stretch {
    result.has(stretch) == (cloth.has(stretch.thread) and is_whole(cloth, face, stretch))
  }

  all_threads().filter(thread => cloth.has(thread)).flat_map(thread => along(cloth, thread, face))
}

// The outermost thread that's left on one side. When it goes, its neighbor becomes the edge.
pub fn outermost(cloth: Cloth, edge: Edge) -> Thread? {
  claim every thread: Thread { (result == thread) == is_edge(cloth, edge, thread) }

  inward = match edge {
    :left => List.filled_by(columns, i => Thread.warp(i))
    :right => List.filled_by(columns, i => Thread.warp(columns - 1 - i))
    :front => List.filled_by(rows, i => Thread.weft(i))
  }

  inward.first_where(thread => cloth.has(thread))
}

// Whether the thread is there, and all that lay between it and the wind has gone.
pub spec fn is_edge(cloth: Cloth, edge: Edge, thread: Thread) -> Bool {
  cloth.has(thread) and match (edge, thread) {
    (:left, :warp(column)) => every x: Column { x >= column or not cloth.has(:warp(x)) }
    (:right, :warp(column)) => every x: Column { x <= column or not cloth.has(:warp(x)) }
    (:front, :weft(row)) => every y: Row { y >= row or not cloth.has(:weft(y)) }
    else => false
  }
}

// An edge is open to the wind on both faces.
pub fn on_edge(cloth: Cloth, edge: Edge) -> List<Stretch> {
  claim every stretch: Stretch {
    result.has(stretch)
      == (is_edge(cloth, edge, stretch.thread)
        and (is_whole(cloth, :top, stretch) or is_whole(cloth, :underside, stretch)))
  }

  thread = outermost(cloth, edge) else return []
  along(cloth, thread, :top) + along(cloth, thread, :underside)
}

pub fn longest(stretches: [Stretch]) -> Size { stretches.map(it => it.length()).max() else 0 }
