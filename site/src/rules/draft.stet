// A pattern laid out as weavers write it, on squared paper, and what a click on each square does.
//
//           warp yarns
//           ties          (one line for each frame)
//   weft    crossings     raises (one column for each frame)
//   yarns
import ./damage { Source }
import ./pattern { Frame, Pattern, Yarn, frame_count }

pub type Square =
  | warp_yarn(column: Size)
  | weft_yarn(row: Size)
  | tie(column: Size, frame: Frame)
  | raise(row: Size, frame: Frame)
  | crossing(column: Size, row: Size)

// A position on the paper, counted in squares from its top left corner.
pub data Place { x: Int, y: Int }

// The spools take the first line each way.
const first_column_x = 1
pub const first_frame_y = 1
pub const first_row_y = first_frame_y + frame_count

pub fn first_raise_x(pattern: Pattern) -> Int { first_column_x + pattern.warps.size }
pub fn width(pattern: Pattern) -> Int { first_raise_x(pattern) + frame_count }
pub fn height(pattern: Pattern) -> Int { first_row_y + pattern.wefts.size }

pub fn spool_place(source: Source) -> Place {
  match source.way {
    :warp => Place { x: first_column_x + source.index, y: 0 }
    :weft => Place { x: 0, y: first_row_y + source.index }
  }
}

// A thread's "−N" mark is one step off the paper from its spool.
pub fn toll_place(source: Source) -> Place {
  spool = spool_place(source)
  if source.way == :warp { Place { ..spool, y: -1 } } else { Place { ..spool, x: -1 } }
}

// Returns none for the blank corners, and off the paper.
pub fn square_at(pattern: Pattern, place: Place) -> Square? {
  if not (0 <= place.x < width(pattern) and 0 <= place.y < height(pattern)) { return none }
  (column, row) = (place.x - first_column_x, place.y - first_row_y)
  if 0 <= column < pattern.warps.size {
    if place.y == 0 { return :warp_yarn(column) }
    return if row < 0 { :tie(column, place.y - first_frame_y) } else { :crossing(column, row) }
  }

  if row < 0 { return none }
  if column < 0 { :weft_yarn(row) } else { :raise(row, column - pattern.warps.size) }
}

// A crossing can't be turned over by itself, so a click on one moves its whole frame.
pub fn click(edit pattern: Pattern, place: Place, brush: Yarn) {
  square = square_at(pattern, place) else return
  match square {
    :warp_yarn(column) => pattern.warps[column].yarn = brush
    :weft_yarn(row) => pattern.wefts[row].yarn = brush
    :tie(column, frame) => pattern.warps[column].frame = frame
    :raise(row, frame) => pattern.toggle(row, frame)
    :crossing(column, row) => pattern.toggle(row, pattern.warps[column].frame)
  }
}
