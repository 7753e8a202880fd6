// Shows that each of the cases in `is_too_near` looks at the path's nearest place to the buoy.
part of room

proof fn far_to_one_side(path: Segment, buoy: Point, room: Room) {
  require min(path.from.x, path.to.x) >= buoy.x + room
    or max(path.from.x, path.to.x) <= buoy.x - room
    or min(path.from.y, path.to.y) >= buoy.y + room
    or max(path.from.y, path.to.y) <= buoy.y - room
  claim gives_room(path, buoy, room)

  prove every share: Share {
    squared_gap(path, share.part, share.whole, buoy) >= square(room * share.whole)
  } by {
    stays_beyond(path.from.x - buoy.x, path.to.x - path.from.x, share.part, share.whole, room)
    stays_beyond(path.from.y - buoy.y, path.to.y - path.from.y, share.part, share.whole, room)
  }
}

proof fn stays_beyond(start: Int, step: Int, part: Int, whole: Int, room: Int) {
  require 0 <= part <= whole, room > 0
  claim square(start * whole + step * part) >= 0
  claim if min(start, start + step) >= room or max(start, start + step) <= -room {
    square(start * whole + step * part) >= square(room * whole)
  }

  prove if min(start, start + step) >= room { start * whole + step * part >= room * whole }
  prove if max(start, start + step) <= -room { start * whole + step * part <= -room * whole }
}

proof fn nearest_at_start(path: Segment, buoy: Point, room: Room) {
  require dot(path.from, path.to, buoy) <= 0
  claim gives_room(path, buoy, room) == (dot(buoy, path.from, path.from) >= room * room)

  prove every share: Share {
    squared_gap(path, share.part, share.whole, buoy)
      >= dot(buoy, path.from, path.from) * square(share.whole)
  } by {
    leads_away(
      path.from.x - buoy.x,
      path.from.y - buoy.y,
      path.to.x - path.from.x,
      path.to.y - path.from.y,
      share.part,
      share.whole,
    )
  }

  decided_by(path, buoy, room, Share { part: 0, whole: 1 }, dot(buoy, path.from, path.from), 1)
}

proof fn nearest_at_end(path: Segment, buoy: Point, room: Room) {
  require dot(path.from, path.to, buoy) >= dot(path.from, path.to, path.to)
  claim gives_room(path, buoy, room) == (dot(buoy, path.to, path.to) >= room * room)

  prove every share: Share {
    squared_gap(path, share.part, share.whole, buoy)
      >= dot(buoy, path.to, path.to) * square(share.whole)
  } by {
    leads_away(
      path.to.x - buoy.x,
      path.to.y - buoy.y,
      path.from.x - path.to.x,
      path.from.y - path.to.y,
      share.whole - share.part,
      share.whole,
    )
  }

  decided_by(path, buoy, room, Share { part: 1, whole: 1 }, dot(buoy, path.to, path.to), 1)
}

// A step from (x, y) that doesn't point back toward the origin only leads farther from it.
proof fn leads_away(x: Int, y: Int, dx: Int, dy: Int, part: Int, whole: Int) {
  require x * dx + y * dy >= 0, 0 <= part <= whole
  claim square(x * whole + dx * part) + square(y * whole + dy * part)
    >= (x * x + y * y) * square(whole)
}

proof fn nearest_between(path: Segment, buoy: Point, room: Room) {
  require 0 < dot(path.from, path.to, buoy) < dot(path.from, path.to, path.to)
  claim gives_room(path, buoy, room)
    == (square(path.side_of(buoy)) >= room * room * dot(path.from, path.to, path.to))

  nearest = Share { part: dot(path.from, path.to, buoy), whole: dot(path.from, path.to, path.to) }
  prove every share: Share {
    squared_gap(path, share.part, share.whole, buoy) * nearest.whole
      >= square(path.side_of(buoy)) * square(share.whole)
  } by {
    pythagoras(path, share.part, share.whole, buoy)
  }

  decided_by(path, buoy, room, nearest, square(path.side_of(buoy)), nearest.whole)
}

proof fn pythagoras(path: Segment, part: Int, whole: Int, buoy: Point) {
  claim squared_gap(path, part, whole, buoy) * dot(path.from, path.to, path.to)
    == square(path.side_of(buoy)) * square(whole)
      + square(dot(path.from, path.to, path.to) * part - dot(path.from, path.to, buoy) * whole)

  sum_of_squares(
    path.from.x - buoy.x,
    path.from.y - buoy.y,
    path.to.x - path.from.x,
    path.to.y - path.from.y,
    part,
    whole,
    path.side_of(buoy),
    dot(path.from, path.to, buoy),
  )
}

proof fn sum_of_squares(
  x: Int,
  y: Int,
  dx: Int,
  dy: Int,
  part: Int,
  whole: Int,
  across: Int,
  along: Int,
) {
  require across == dy * x - dx * y, along == -(x * dx + y * dy)
  claim (square(x * whole + dx * part) + square(y * whole + dy * part)) * (dx * dx + dy * dy)
    == square(across) * square(whole) + square((dx * dx + dy * dy) * part - along * whole)
}

// If the square of the least distance is `least / scale`, then that alone decides.
proof fn decided_by(
  path: Segment,
  buoy: Point,
  room: Room,
  nearest: Share,
  least: Int,
  scale: Int,
) {
  require scale > 0
  require every share: Share {
    squared_gap(path, share.part, share.whole, buoy) * scale >= least * square(share.whole)
  }

  require squared_gap(path, nearest.part, nearest.whole, buoy) * scale
    == least * square(nearest.whole)
  claim gives_room(path, buoy, room) == (least >= room * room * scale)

  compares_alike(
    squared_gap(path, nearest.part, nearest.whole, buoy),
    nearest.whole,
    least,
    scale,
    room,
  )
  prove every share: Share {
    if least >= room * room * scale {
      squared_gap(path, share.part, share.whole, buoy) >= square(room * share.whole)
    }
  } by {
    compares_alike(
      squared_gap(path, share.part, share.whole, buoy),
      share.whole,
      least,
      scale,
      room,
    )
  }
}

proof fn compares_alike(gap: Int, whole: Int, least: Int, scale: Int, room: Int) {
  require scale > 0, whole > 0
  claim if gap * scale >= least * square(whole) and least >= room * room * scale {
    gap >= square(room * whole)
  }

  claim if gap * scale == least * square(whole) and least < room * room * scale {
    gap < square(room * whole)
  }
}
