// Shows that `hides` looks at the one place where an edge meets a line, or at all of an edge that
// lies along it.
part of sight

proof fn where_they_meet(edge: Segment, buoy: Point, line: Segment, path: Segment) {
  claim if line.touches(edge) {
    lies_between(edge, buoy, line, path) == is_near_side(
      line.side_of(edge.from),
      line.side_of(edge.to),
      path.side_of(edge.from),
      path.side_of(edge.to),
      path.side_of(buoy),
    )
  }

  (a, b) = (line.side_of(edge.from), line.side_of(edge.to))
  (p, q, near) = (path.side_of(edge.from), path.side_of(edge.to), path.side_of(buoy))
  if line.touches(edge) {
    prove every share: Share {
      if side_at(share, edge, line) == 0 and side_at(share, edge, path) * near > 0 {
        is_near_side(a, b, p, q, near)
      }
    } by {
      only_there(a, b, p, q, near, share.part, share.whole)
    }

    if is_near_side(a, b, p, q, near) {
      (part, whole) = if a != b {
        (a.abs(), (a - b).abs())
      } else if p * near > 0 {
        (0, 1)
      } else {
        (1, 1)
      }

      just_there(a, b, p, q, near, part, whole)
      share = Share { part, whole }
      prove side_at(share, edge, line) == 0 and side_at(share, edge, path) * near > 0
    }
  }
}

// The edge's ends are `a` and `b` from the line, and `p` and `q` from the path.
spec fn is_near_side(a: Int, b: Int, p: Int, q: Int, near: Int) -> Bool {
  (from, to) = if near > 0 { (p, q) } else if near < 0 { (-p, -q) } else { (0, 0) }
  if a == 0 and b == 0 { from > 0 or to > 0 } else { from * b.abs() + to * a.abs() > 0 }
}

proof fn only_there(a: Int, b: Int, p: Int, q: Int, near: Int, part: Int, whole: Int) {
  require a <= 0 <= b or b <= 0 <= a, 0 <= part <= whole, whole > 0
  claim if a * (whole - part) + b * part == 0 and (p * (whole - part) + q * part) * near > 0 {
    is_near_side(a, b, p, q, near)
  }

  // Where the edge meets the line, these two are multiples of each other.
  (there, weighted) = (p * (whole - part) + q * part, p * b.abs() + q * a.abs())
  if a * (whole - part) + b * part == 0 and (a != 0 or b != 0) {
    same_sign(weighted, whole, there, a.abs() + b.abs())
  }
}

proof fn same_sign(x: Int, m: Int, y: Int, n: Int) {
  require m > 0, n > 0, x * m == y * n
  claim (x > 0) == (y > 0) and (x < 0) == (y < 0)
}

proof fn just_there(a: Int, b: Int, p: Int, q: Int, near: Int, part: Int, whole: Int) {
  require a <= 0 <= b or b <= 0 <= a, is_near_side(a, b, p, q, near)
  require if a != b {
    part == a.abs() and whole == (a - b).abs()
  } else {
    whole == 1 and part == if p * near > 0 { 0 } else { 1 }
  }

  claim a * (whole - part) + b * part == 0 and (p * (whole - part) + q * part) * near > 0
}
