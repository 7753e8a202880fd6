// Shows that a move that touches no side of a polygon ends on the side of it where it began.
part of land

pub proof fn stays_afloat(path: Segment, land: [List<Point>]) {
  require is_afloat(path.from, land)
  require every corners in land {
    every side in outline(corners) { not side.touches(path) }
  }

  claim is_afloat(path.to, land)

  prove every corners in land { is_outside(path.to, outline(corners)) } by {
    stays_outside(path, outline(corners))
  }
}

proof fn stays_outside(path: Segment, sides: [Segment]) {
  require every i in 1..sides.size { sides[i].from == sides[i - 1].to }
  require if sides.size > 0 { sides[0].from == sides[sides.size - 1].to }
  require every side in sides { not side.touches(path) }
  claim is_outside(path.from, sides) == is_outside(path.to, sides)

  if sides.size > 0 { along_the_shore(path, sides) }
}

// The lines due east from the move's two ends bound a strip. A shore that doesn't touch the move
// can only get into the strip, or out of it, across one of them.
spec fn is_in_strip(corner: Point, path: Segment) -> Bool {
  (path.from.y < corner.y <= path.to.y and path.side_of(corner) < 0)
    or (path.to.y < corner.y <= path.from.y and path.side_of(corner) > 0)
}

proof fn along_the_shore(path: Segment, sides: [Segment]) {
  require sides.size > 0, every i in 1..sides.size { sides[i].from == sides[i - 1].to }
  require every side in sides { not side.touches(path) }
  claim (is_outside(path.from, sides) == is_outside(path.to, sides))
    == (is_in_strip(sides[0].from, path) == is_in_strip(sides[sides.size - 1].to, path))

  one_side(path, sides[sides.size - 1])
  if sides.size > 1 { along_the_shore(path, sides[..sides.size - 1]) }
}

proof fn one_side(path: Segment, side: Segment) {
  require not side.touches(path)
  claim (is_due_east(side, path.from) == is_due_east(side, path.to))
    == (is_in_strip(side.from, path) == is_in_strip(side.to, path))

  (a, b) = (path.side_of(side.from), path.side_of(side.to))
  (p, q) = (side.side_of(path.from), side.side_of(path.to))
  crossing_touches(side, path)
  by_signs(a, b, p, q, side.from.y, side.to.y, path.from.y, path.to.y)
}

// The same, from just the ends' heights and which side of the other segment each end is on.
proof fn by_signs(a: Int, b: Int, p: Int, q: Int, a_y: Int, b_y: Int, p_y: Int, q_y: Int) {
  // Both segments' lines agree on the height at which they meet.
  require a - b + p - q == 0, a * b_y - b * a_y + p * q_y - q * p_y == 0
  require a == b or (a > 0 and b > 0) or (a < 0 and b < 0) or (p > 0 and q > 0) or (p < 0 and q < 0)
  claim (((a_y <= p_y < b_y and p > 0) or (b_y <= p_y < a_y and p < 0))
      == ((a_y <= q_y < b_y and q > 0) or (b_y <= q_y < a_y and q < 0)))
    == (((p_y < a_y <= q_y and a < 0) or (q_y < a_y <= p_y and a > 0))
      == ((p_y < b_y <= q_y and b < 0) or (q_y < b_y <= p_y and b > 0)))

  // It's the same equation, measured from each of the four ends.
  prove a * (b_y - a_y) + p * (q_y - a_y) - q * (p_y - a_y) == 0
  prove b * (b_y - a_y) + p * (q_y - b_y) - q * (p_y - b_y) == 0
  prove a * (b_y - p_y) - b * (a_y - p_y) + p * (q_y - p_y) == 0
  prove a * (b_y - q_y) - b * (a_y - q_y) + q * (q_y - p_y) == 0
}
