// The things that a carpet meets, what each takes hold of, and what brings a carpet down.
import ./cloth { Cloth }
import ./lift { Trim }
import ./stretch { Edge, Face, Stretch, is_edge, is_whole }
import ./thread { Spot, columns, rows }

// A carpet needs this much to stay in the air at all.
pub const min_lift = 150
pub const max_tilt = 20

// A part of the carpet. `right` and `back` are the first column and row that aren't in it.
pub data Patch { left: Int, right: Int, front: Int, back: Int }

pub fn Patch.has(self, spot: Spot) -> Bool {
  @left <= spot.column < @right and @front <= spot.row < @back
}

// `reach` is the shortest stretch that the obstacle can take hold of.
pub type Obstacle =
  | take_off
  | crows(reach: Int, patch: Patch)
  | thorns(reach: Int, patch: Patch)
  | gust(reach: Int, edge: Edge)
  | wall(lift: Int)
  | gate(tilt: Int)
  | star(lift: Int)
  | home

// A gust comes in puffs, and each finds the edge where the one before left it.
pub fn Obstacle.strikes(self) -> Size {
  if self is :gust(_, _) { 3 } else { 1 }
}

// The part of a cloth that a hazard goes for. A gust's is the outermost thread that's left.
pub fn Obstacle.target(self, cloth: Cloth) -> Patch? {
  match self {
    :crows(_, patch) | :thorns(_, patch) => patch
    :gust(_, edge) => match try stretch.outermost(cloth, edge) {
      :warp(column) => Patch { left: column, right: column + 1, front: 0, back: rows }
      :weft(row) => Patch { left: 0, right: columns, front: row, back: row + 1 }
    }
    else => none
  }
}

// Whether the obstacle takes hold of this stretch of the cloth.
pub spec fn Obstacle.takes(self, cloth: Cloth, stretch: Stretch) -> Bool {
  length = stretch.to - stretch.from
  (is_on_top, is_underneath) =
    (is_whole(cloth, :top, stretch), is_whole(cloth, :underside, stretch))
  cloth.has(stretch.thread) and match self {
    :crows(reach, patch) => length >= reach and is_on_top and touches(stretch, patch)
    :thorns(reach, patch) => length >= reach and is_underneath and touches(stretch, patch)
    :gust(reach, edge) =>
      length >= reach and (is_on_top or is_underneath) and is_edge(cloth, edge, stretch.thread)
    else => false
  }
}

spec fn touches(stretch: Stretch, patch: Patch) -> Bool {
  any spot: Spot {
    stretch.passes(spot)
      and patch.left <= spot.column < patch.right
      and patch.front <= spot.row < patch.back
  }
}

pub fn Obstacle.snags(self, cloth: Cloth) -> List<Stretch> {
  claim every stretch: Stretch { result.has(stretch) == @takes(cloth, stretch) }

  match self {
    :crows(reach, patch) => in_patch(cloth, :top, patch).filter(it => it.length() >= reach)
    :thorns(reach, patch) => in_patch(cloth, :underside, patch).filter(it => it.length() >= reach)
    :gust(reach, edge) => stretch.on_edge(cloth, edge).filter(it => it.length() >= reach)
    else => []
  }
}

fn in_patch(cloth: Cloth, face: Face, patch: Patch) -> List<Stretch> {
  stretch.on_face(cloth, face).filter(it => it.spots().any(spot => patch.has(spot)))
}

pub type Fall = sank | overturned | hit_wall | clipped_gate

// Why a carpet comes down here, or none if it flies on.
pub spec fn Obstacle.ruling(self, trim: Trim) -> Fall? {
  if trim.lift < 150 { return :sank }
  if not is_within(trim, 20) { return :overturned }
  match self {
    :wall(lift) => if trim.lift >= lift { none } else { :hit_wall }
    :gate(tilt) => if is_within(trim, tilt) { none } else { :clipped_gate }
    else => none
  }
}

spec fn is_within(trim: Trim, degrees: Int) -> Bool {
  -degrees <= trim.roll <= degrees and -degrees <= trim.pitch <= degrees
}

pub fn Obstacle.fall(self, trim: Trim) -> Fall? {
  claim result == @ruling(trim)

  if trim.lift < min_lift { return :sank }
  if trim.tilt() > max_tilt { return :overturned }
  match self {
    :wall(lift) if trim.lift < lift => :hit_wall
    :gate(tilt) if trim.tilt() > tilt => :clipped_gate
    else => none
  }
}
