// The places on a carpet: its threads, and the spots where they cross.
import ./pattern { Way }

// Row 0 is the front of the carpet, and column 0 is its left edge, seen from above.
pub const columns = 24
pub const rows = 36

pub type Column = Int where 0 <= it < columns
pub type Row = Int where 0 <= it < rows

pub data Spot { column: Column, row: Row }
pub type Thread = warp(Column) | weft(Row)

pub fn all_spots() -> List<Spot> {
  // Each is there once.
  claim result.size == columns * rows
  claim every spot: Spot { result[spot.row * columns + spot.column] == spot }

  List.filled_by(columns * rows, i => Spot { column: i % columns, row: i / columns })
}

// The warp from left to right, and then the weft from front to back.
pub fn all_threads() -> List<Thread> {
  // Each is there once.
  claim result.size == columns + rows
  claim every thread: Thread { result.has(thread) }

  List.filled_by(columns + rows, i => {
    if i < columns { Thread.warp(i) } else { Thread.weft(i - columns) }
  })
}

// The thread's position in `all_threads`.
pub fn Thread.number(self) -> Size {
  match self {
    :warp(column) => column
    :weft(row) => columns + row
  }
}

pub fn Thread.way(self) -> Way {
  if self is :warp(_) { :warp } else { :weft }
}

// The thread's column or row.
pub fn Thread.index(self) -> Size {
  match self {
    :warp(column) => column
    :weft(row) => row
  }
}

// How many threads this one crosses.
pub fn Thread.length(self) -> Size {
  claim result == match self {
    :warp(_) => 36
    :weft(_) => 24
  }

  if self is :warp(_) { rows } else { columns }
}

pub fn Thread.spot(self, step: Size) -> Spot {
  require step < @length()
  claim result.thread(@way()) == self
  claim step == (if @way() == :warp { result.row } else { result.column })

  match self {
    :warp(column) => Spot { column, row: step }
    :weft(row) => Spot { column: step, row }
  }
}

pub fn Spot.thread(self, way: Way) -> Thread {
  if way == :warp { :warp(@column) } else { :weft(@row) }
}
