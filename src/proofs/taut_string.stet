// Shows that a string's half circles are twice its net crossings of the gate, give or take an
// amount that depends only on where it ends.
part of taut_string

spec fn is_after(place: Point, far: Point, previous: Point, buoy: Buoy) -> Bool {
  is_second = is_in_second_half(place, previous, buoy)
  if is_second != is_in_second_half(far, previous, buoy) {
    is_second
  } else {
    cross(buoy, far, place) >= 0
  }
}

// The half circles that it takes to get here from the previous mark without crossing the gate.
spec fn depth(place: Point, far: Point, previous: Point, buoy: Buoy) -> Int {
  (if is_in_second_half(place, previous, buoy) { 1 } else { 0 })
    - (if is_after(place, far, previous, buoy) { 2 } else { 0 })
}

proof fn a_well_placed_gate_decides(far: Point, previous: Point, buoy: Buoy, next: Point) {
  require previous != buoy.at, not is_in_reach(far, buoy)
  require not is_after(previous, far, previous, buoy)
  require is_after(next, far, previous, buoy) == is_in_second_half(next, previous, buoy)
  claim decides_the_string_test(buoy.gate_to(far), previous, buoy, next)

  prove every string: List<Segment> {
    if is_string(string, previous, buoy, next) {
      string.sum(piece => half_circles(piece, previous, buoy))
        == 2 * string.sum(piece => net_crossings(buoy.gate_to(far), piece))
          + depth(next, far, previous, buoy)
    }
  } by {
    along_a_string(string, far, previous, buoy, next)
  }
}

proof fn along_a_string(string: [Segment], far: Point, previous: Point, buoy: Buoy, end: Point) {
  require previous != buoy.at, not is_in_reach(far, buoy), is_string(string, previous, buoy, end)
  claim string.sum(piece => half_circles(piece, previous, buoy))
    == 2 * string.sum(piece => net_crossings(buoy.gate_to(far), piece))
      + depth(end, far, previous, buoy)
      - depth(previous, far, previous, buoy)

  last = string[string.size - 1]
  along_a_piece(last, far, previous, buoy)
  if string.size > 1 {
    along_a_string(string[..string.size - 1], far, previous, buoy, last.from)
  }
}

proof fn along_a_piece(piece: Segment, far: Point, previous: Point, buoy: Buoy) {
  require previous != buoy.at, not is_in_reach(far, buoy), is_piece(piece, buoy)
  claim half_circles(piece, previous, buoy)
    == 2 * net_crossings(buoy.gate_to(far), piece)
      + depth(piece.to, far, previous, buoy)
      - depth(piece.from, far, previous, buoy)

  a_long_gate_is_a_ray(piece, far, buoy)
  (g, u, v) = (far, piece.from, piece.to)
  seen_from(previous, buoy, g, u)
  seen_from(previous, buoy, g, v)
  seen_from(previous, buoy, u, v)
  seen_from(previous, buoy, g, g)
  prove dot(buoy, g, g) > 0
  around_the_origin(
    dot(buoy, previous, g),
    cross(buoy, previous, g),
    dot(buoy, previous, u),
    cross(buoy, previous, u),
    dot(buoy, previous, v),
    cross(buoy, previous, v),
  )
}

// Turning and scaling the chart about the buoy, so that the previous mark is due east, changes no
// signs.
proof fn seen_from(previous: Point, buoy: Buoy, a: Point, b: Point) {
  require previous != buoy.at
  claim {
    (a_x, a_y) = (dot(buoy, previous, a), cross(buoy, previous, a))
    (b_x, b_y) = (dot(buoy, previous, b), cross(buoy, previous, b))
    sign(a_x * b_y - a_y * b_x) == sign(cross(buoy, a, b))
      and sign(a_x * b_x + a_y * b_y) == sign(dot(buoy, a, b))
  }

  (a_x, a_y) = (dot(buoy, previous, a), cross(buoy, previous, a))
  (b_x, b_y) = (dot(buoy, previous, b), cross(buoy, previous, b))
  scale = dot(buoy, previous, previous)
  prove a_x * b_y - a_y * b_x == scale * cross(buoy, a, b)
  prove a_x * b_x + a_y * b_y == scale * dot(buoy, a, b)
}

spec fn sign(n: Int) -> Int {
  if n > 0 { 1 } else if n < 0 { -1 } else { 0 }
}

spec fn is_south(x: Int, y: Int) -> Bool { y < 0 or (y == 0 and x < 0) }

spec fn ray_crossings(from_side: Int, to_side: Int, turn: Int) -> Int {
  if from_side < 0 <= to_side and turn > 0 {
    1
  } else if to_side < 0 <= from_side and turn < 0 {
    -1
  } else {
    0
  }
}

// The same as `along_a_piece`, for a gate through g and a piece from u to v.
proof fn around_the_origin(gx: Int, gy: Int, ux: Int, uy: Int, vx: Int, vy: Int) {
  require gx * gx + gy * gy > 0, ux * vy - uy * vx != 0 or ux * vx + uy * vy > 0
  claim {
    (gu, gv, uv) = (gx * uy - gy * ux, gx * vy - gy * vx, ux * vy - uy * vx)
    (g, u, v) = (is_south(gx, gy), is_south(ux, uy), is_south(vx, vy))
    halves = if u == v { 0 } else if uv > 0 { 1 } else { -1 }
    before = (if u { 1 } else { 0 }) - (if (if u != g { u } else { gu >= 0 }) { 2 } else { 0 })
    after = (if v { 1 } else { 0 }) - (if (if v != g { v } else { gv >= 0 }) { 2 } else { 0 })
    halves == 2 * ray_crossings(gu, gv, uv) + after - before
  }
}

// No piece can get around the gate's far end.
proof fn a_long_gate_is_a_ray(piece: Segment, far: Point, buoy: Buoy) {
  require not is_in_reach(far, buoy), is_piece(piece, buoy)
  claim net_crossings(buoy.gate_to(far), piece) == ray_crossings(
    cross(buoy, far, piece.from),
    cross(buoy, far, piece.to),
    cross(buoy, piece.from, piece.to),
  )

  line = buoy.gate_to(far).line
  (gu, gv) = (cross(buoy, far, piece.from), cross(buoy, far, piece.to))
  uv = cross(buoy, piece.from, piece.to)
  prove line.side_of(piece.from) == gu and line.side_of(piece.to) == gv
  crossing_touches(line, piece)
  (g, u, v) = (far, piece.from, piece.to)

  // Both sides are multiples of the place where the piece's line meets the gate's.
  prove uv * (g.x - buoy.at.x) == gv * (u.x - buoy.at.x) - gu * (v.x - buoy.at.x)
  prove uv * (g.y - buoy.at.y) == gv * (u.y - buoy.at.y) - gu * (v.y - buoy.at.y)
  falls_short(gu, gv, uv, g.x - buoy.at.x, u.x - buoy.at.x, v.x - buoy.at.x)
  falls_short(gu, gv, uv, g.y - buoy.at.y, u.y - buoy.at.y, v.y - buoy.at.y)
  prove if uv == 0 { (gu >= 0) == (gv >= 0) } by { parallel_alike(g, u, v, buoy) }
}

proof fn parallel_alike(g: Point, u: Point, v: Point, buoy: Buoy) {
  claim if cross(buoy, u, v) == 0 and dot(buoy, u, v) > 0 {
    sign(cross(buoy, g, u)) == sign(cross(buoy, g, v))
  }

  prove cross(buoy, g, v) * dot(buoy, u, u)
    == cross(buoy, g, u) * dot(buoy, u, v) + cross(buoy, u, v) * dot(buoy, g, u)

  prove if dot(buoy, u, v) > 0 { dot(buoy, u, u) > 0 }
}

// Along one axis, the place where the piece meets the gate's line is nearer than the gate's far
// end.
proof fn falls_short(gu: Int, gv: Int, uv: Int, g: Int, u: Int, v: Int) {
  require uv * g == gv * u - gu * v, u.abs() <= largest_chart, v.abs() <= largest_chart
  claim if g.abs() > largest_chart and (gu <= 0 <= gv or gv <= 0 <= gu) {
    uv.abs() <= (gv - gu).abs()
  }

  // That place is between the piece's ends, and both are in reach.
  prove (gv * u).abs() <= gv.abs() * largest_chart
  prove (gu * v).abs() <= gu.abs() * largest_chart
}
