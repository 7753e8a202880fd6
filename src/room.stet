// The circle around a buoy that boats keep out of.
import ./geometry { Point, Segment, Share, dot }

part proofs/room

// In centimeters, from 1 m to the size of the largest chart.
pub type Room = Int where 100 <= it <= 100_000_000

// The rule: no place along the path is nearer to the buoy than `room`.
pub spec fn gives_room(path: Segment, buoy: Point, room: Int) -> Bool {
  opaque
  every share: Share {
    squared_gap(path, share.part, share.whole, buoy) >= square(room * share.whole)
  }
}

// Measures from the buoy to the place that's `part / whole` of the way along. The distance is
// multiplied by `whole`, so that it has no fractions.
spec fn squared_gap(path: Segment, part: Int, whole: Int, buoy: Point) -> Int {
  square((path.from.x - buoy.x) * whole + (path.to.x - path.from.x) * part)
    + square((path.from.y - buoy.y) * whole + (path.to.y - path.from.y) * part)
}

spec fn square(n: Int) -> Int { n * n }

pub fn is_too_near(path: Segment, buoy: Point, room: Room) -> Bool {
  claim result == not gives_room(path, buoy, room)

  // Most moves are nowhere near.
  if min(path.from.x, path.to.x) >= buoy.x + room
      or max(path.from.x, path.to.x) <= buoy.x - room
      or min(path.from.y, path.to.y) >= buoy.y + room
      or max(path.from.y, path.to.y) <= buoy.y - room {
    proof far_to_one_side(path, buoy, room)
    return false
  }

  along = dot(path.from, path.to, buoy)
  length_squared = dot(path.from, path.to, path.to)
  if along <= 0 {
    proof nearest_at_start(path, buoy, room)
    return dot(buoy, path.from, path.from) < room * room
  }

  if along >= length_squared {
    proof nearest_at_end(path, buoy, room)
    return dot(buoy, path.to, path.to) < room * room
  }

  proof nearest_between(path, buoy, room)
  across = i128(path.side_of(buoy))
  across * across < i128(room * room) * i128(length_squared)
}
