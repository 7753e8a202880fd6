fn segment(x1: Coordinate, y1: Coordinate, x2: Coordinate, y2: Coordinate) -> Segment {
  Segment { from: Point { x: x1, y: y1 }, to: Point { x: x2, y: y2 } }
}

// Walks along both segments in `steps` equal steps, and looks for a place that both visit.
fn share_a_point(a: Segment, b: Segment, steps: Int) -> Bool {
  for s in 0..=steps {
    for t in 0..=steps {
      if a.from.x * (steps - s) + a.to.x * s == b.from.x * (steps - t) + b.to.x * t
          and a.from.y * (steps - s) + a.to.y * s == b.from.y * (steps - t) + b.to.y * t {
        return true
      }
    }
  }

  false
}

test "segments touch exactly when they share a point, for every pair on a small grid" {
  points = List.filled_by(9, i => Point { x: i % 3, y: i / 3 })
  segments = points.flat_map(from => points.map(to => Segment { from, to }))
  for a in segments {
    for b in segments {
      // On this grid, segments meet at a fraction whose denominator is at most 8.
      expect a.touches(b) == [5, 6, 7, 8].any(steps => share_a_point(a, b, steps))
    }
  }
}

test "a miss by one centimeter is exact at the largest size" {
  far = 1_000_000_000
  diagonal = segment(-far, -far, far, far)
  expect diagonal.touches(segment(-far, far, 0, 0))
  expect not diagonal.touches(segment(-far, far, 0, 1))
}

test "a polygon encloses its inside and its sides, but not its bay" {
  corners = [(0, 0), (6, 0), (6, 6), (4, 6), (4, 2), (2, 2), (2, 6), (0, 6)]
  sides = outline(corners.map(((x, y)) => Point { x, y }))
  for x in -1..=7 {
    for y in -1..=7 {
      is_in_bay = x == 3 and y > 2
      expect encloses(sides, Point { x, y }) == (0 <= x <= 6 and 0 <= y <= 6 and not is_in_bay)
    }
  }
}

test "bearings run clockwise from north" {
  expect Point { x: 0, y: 0 }.moved(toward(90.0).scale(100.0)) == Point { x: 100, y: 0 }
  expect bearing_of(toward(30.0)).is_near(30.0, 1e-9)
  expect turn_between(350.0, 10.0) == 20.0
  expect turn_between(10.0, 350.0) == -20.0
}
