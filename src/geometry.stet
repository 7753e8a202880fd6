// Points and segments on the chart. They're whole centimeters, so that whether two segments touch
// has an exact answer, with no rounding for a boat to slip through.
import vectors { Vec2, vec2 }

// Ten thousand kilometers each way, which is as far as `side_of` can go without overflowing.
pub type Coordinate = Int where -1_000_000_000 <= it <= 1_000_000_000

// x grows to the east, and y to the north.
pub data Point { x: Coordinate, y: Coordinate }

pub data Segment { from: Point, to: Point }

// How far along a segment a place is, for rules that have to cover every place.
pub data Share { part: Int, whole: Int } where 0 <= part <= whole and whole > 0

// A rectangle that includes its edges.
pub data Bounds { low: Point, high: Point }

pub type Vector = Vec2<F64>

// Returns the unit vector for a compass bearing, in degrees clockwise from north.
pub fn toward(bearing: F64) -> Vector {
  vec2(bearing.to_radians().sin(), bearing.to_radians().cos())
}

pub fn bearing_of(vector: Vector) -> F64 { vector.x.atan2(vector.y).to_degrees() }

// Returns the shorter turn from one bearing to another, in degrees. Clockwise is positive.
pub fn turn_between(from: F64, to: F64) -> F64 { (to - from + 180.0).floor_mod(360.0) - 180.0 }

pub fn Point.vector_to(self, other: Point) -> Vector { vec2(F64(other.x - @x), F64(other.y - @y)) }

pub fn Point.distance_to(self, other: Point) -> F64 { @vector_to(other).length() }

// Moves to the nearest whole centimeter. The limits on a course keep every move in range.
pub fn Point.moved(self, offset: Vector) -> Point {
  claim is_offset(self, result, offset.x, offset.y, 0.501)
  claim F64(result.x) == (F64(@x) + offset.x).round()
    and F64(result.y) == (F64(@y) + offset.y).round()

  Point { x: shifted(@x, offset.x), y: shifted(@y, offset.y) }
}

// Whether `to` is this far east and north of `from`, give or take `slack` each way.
pub spec fn is_offset(from: Point, to: Point, east: F64, north: F64, slack: F64) -> Bool {
  (F64(to.x - from.x) - east).abs() <= slack and (F64(to.y - from.y) - north).abs() <= slack
}

pub proof fn offsets_add(a: Point, b: Point, c: Point, first: Vector, second: Vector) {
  require is_offset(a, b, first.x, first.y, 0.501), is_offset(b, c, second.x, second.y, 0.501)
  claim is_offset(a, c, first.x + second.x, first.y + second.y, 1.01)
}

fn shifted(start: Coordinate, distance: F64) -> Coordinate {
  claim (F64(result - start) - distance).abs() <= 0.501

  (F64(start) + distance).round().to_int(-1_000_000_000, 1_000_000_000)
    else panic("a point is beyond any chart")
}

pub fn Bounds.has(self, point: Point) -> Bool {
  @low.x <= point.x <= @high.x and @low.y <= point.y <= @high.y
}

pub fn Bounds.overlaps(self, other: Bounds) -> Bool {
  @low.x <= other.high.x
    and other.low.x <= @high.x
    and @low.y <= other.high.y
    and other.low.y <= @high.y
}

pub fn Bounds.including(self, point: Point) -> Bounds {
  Bounds {
    low: Point { x: min(@low.x, point.x), y: min(@low.y, point.y) },
    high: Point { x: max(@high.x, point.x), y: max(@high.y, point.y) },
  }
}

pub fn Segment.bounds(self) -> Bounds { Bounds { low: @from, high: @from }.including(@to) }

pub fn Segment.middle(self) -> Point {
  Point { x: (@from.x + @to.x) / 2, y: (@from.y + @to.y) / 2 }
}

// Positive if the point is to the left of the line, negative if it's to the right, and 0 on it.
pub fn Segment.side_of(self, point: Point) -> Int {
  (@to.x - @from.x) * (point.y - @from.y) - (@to.y - @from.y) * (point.x - @from.x)
}

// Returns the dot product of the arrows from `origin` to the other two.
pub fn dot(origin: Point, a: Point, b: Point) -> Int {
  (a.x - origin.x) * (b.x - origin.x) + (a.y - origin.y) * (b.y - origin.y)
}

// Whether the segments have any point in common, even just an end.
pub fn Segment.touches(self, other: Segment) -> Bool {
  @bounds().overlaps(other.bounds()) and @straddled_by(other) and other.straddled_by(self)
}

fn Segment.straddled_by(self, other: Segment) -> Bool {
  first = @side_of(other.from)
  second = @side_of(other.to)
  first <= 0 <= second or second <= 0 <= first
}

// Returns the sides of the polygon with these corners.
pub fn outline(corners: [Point]) -> List<Segment> {
  claim result.size == corners.size
  claim every i, side in result {
    side.from == corners[i] and side.to == corners[if i + 1 < corners.size { i + 1 } else { 0 }]
  }

  List.filled_by(corners.size, i => Segment {
    from: corners[i],
    to: corners[(i + 1) % corners.size],
  })
}

// Whether the point is inside the polygon with these sides, or on one of them.
pub fn encloses(sides: [Segment], point: Point) -> Bool {
  claim result
    == (sides.count(side => is_due_east(side, point)) % 2 == 1
      or any side in sides { side.touches(Segment { from: point, to: point }) })

  if sides.any(side => side.touches(Segment { from: point, to: point })) { return true }
  sides_to_the_east = sides.count(side => {
    if side.from.y <= point.y < side.to.y { return side.side_of(point) > 0 }
    side.to.y <= point.y < side.from.y and side.side_of(point) < 0
  })

  sides_to_the_east % 2 == 1
}

// Whether a line due east from the point crosses the side. A corner that's on it counts as south.
pub spec fn is_due_east(side: Segment, point: Point) -> Bool {
  (south, north) = if side.from.y < side.to.y { (side.from, side.to) } else { (side.to, side.from) }
  south.y <= point.y < north.y
    and (north.x - south.x) * (point.y - south.y) > (point.x - south.x) * (north.y - south.y)
}

// `touches` misses nothing: if the place that's `s / n` of the way along `a` is also `t / n` of the
// way along `b`, they touch. Segments between whole points can only meet at such a fraction.
pub proof fn a_shared_point_touches(a: Segment, b: Segment, s: Int, t: Int, n: Int) {
  require n > 0, 0 <= s <= n, 0 <= t <= n
  require a.from.x * (n - s) + a.to.x * s == b.from.x * (n - t) + b.to.x * t
  require a.from.y * (n - s) + a.to.y * s == b.from.y * (n - t) + b.to.y * t
  claim a.touches(b)

  // The shared place is on both lines, so each segment's ends can't be on one side of the other.
  prove a.side_of(b.from) * (n - t) + a.side_of(b.to) * t == 0
  prove b.side_of(a.from) * (n - s) + b.side_of(a.to) * s == 0

  opposite_signs(a.side_of(b.from), a.side_of(b.to), t, n)
  opposite_signs(b.side_of(a.from), b.side_of(a.to), s, n)
  ranges_overlap(a.from.x, a.to.x, b.from.x, b.to.x, s, t, n)
  ranges_overlap(a.from.y, a.to.y, b.from.y, b.to.y, s, t, n)
}

// Segments that aren't parallel touch just when each has an end on each side of the other.
pub proof fn crossing_touches(a: Segment, b: Segment) {
  claim if a.side_of(b.from) != a.side_of(b.to) {
    a.touches(b) == (a.straddled_by(b) and b.straddled_by(a))
  }

  (first, second) = (a.side_of(b.from), a.side_of(b.to))
  (start, end) = (b.side_of(a.from), b.side_of(a.to))
  if a.straddled_by(b) and b.straddled_by(a) {
    if first > second { a_shared_point_touches(a, b, -start, first, first - second) }
    if first < second { a_shared_point_touches(a, b, start, -first, second - first) }
  }
}

proof fn opposite_signs(first: Int, second: Int, part: Int, whole: Int) {
  require whole > 0, 0 <= part <= whole, first * (whole - part) + second * part == 0
  claim first <= 0 <= second or second <= 0 <= first
}

proof fn ranges_overlap(a1: Int, a2: Int, b1: Int, b2: Int, s: Int, t: Int, n: Int) {
  require n > 0, 0 <= s <= n, 0 <= t <= n, a1 * (n - s) + a2 * s == b1 * (n - t) + b2 * t
  claim min(a1, a2) <= max(b1, b2) and min(b1, b2) <= max(a1, a2)
}
