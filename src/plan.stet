// A way around the course that the coach wants to try, and what it takes to reach one of its
// points.
import ./boat { Boat }
import ./geometry { Point, Segment, dot }
import ./room { Room }
import ./rounding { Gate, Gateway, Progress }

pub const most_plans = 4

// A place to pass `within` this many centimeters of, once the first `buoys_before` are rounded.
pub data PlanPoint { buoys_before: Size, at: Point, within: Room }

// For how many seconds after the gun a plan's boat only drifts.
pub type Lateness = Int where 0 <= it <= 3600

pub data Plan { name: Text, late_seconds: Lateness = 0, points: List<PlanPoint> }

// Places along a straight move are counted in millionths of it, so that they have an exact order.
pub const whole = 1_000_000
pub type Part = Int where 0 <= it <= whole

// The rule: this far through the move, the boat is near the point, is past the buoys before its leg
// and isn't yet past the finish. It calls none of the code below, so that a slip can't be in both.
pub spec fn is_reached_at(
  part: Int,
  point: PlanPoint,
  from: Boat,
  to: Boat,
  gates: [Gateway],
) -> Bool {
  opaque
  east = (from.at.x - point.at.x) * (whole - part) + (to.at.x - point.at.x) * part
  north = (from.at.y - point.at.y) * (whole - part) + (to.at.y - point.at.y) * part
  is_near = east * east + north * north <= (point.within * whole) * (point.within * whole)

  buoys = point.buoys_before
  is_past_its_buoys = from.progress.passed >= buoys
    or (gates.get(buoys - 1) is some(last)
      and (from.progress.inner == 1 or beyond(last.inner, from.at, to.at, part) >= 0)
      and (from.progress.outer == 1 or beyond(last.outer, from.at, to.at, part) >= 0))
  is_still_racing = to.progress.passed < gates.size
    or (gates.last() is some(finish) and beyond(finish.inner, from.at, to.at, part) <= 0)
  is_near and is_past_its_buoys and to.progress.passed >= buoys and is_still_racing
}

spec fn beyond(gate: Gate, from: Point, to: Point, part: Int) -> Int {
  gate.line.side_of(from) * (whole - part) + gate.line.side_of(to) * part
}

// Returns how far through the move each of the next points is reached, up to the first that isn't.
pub fn reached_in(points: [PlanPoint], from: Boat, to: Boat, gates: [Gateway]) -> List<Part> {
  claim result.size <= points.size
  claim every i, part in result { is_reached_at(part, points[i], from, to, gates) }
  claim every i in 1..result.size { result[i - 1] <= result[i] }

  var parts = List<Part>()
  for point in points {
    parts.push(point.first_reached(parts.last() else 0, from, to, gates) else break)
  }

  parts
}

fn PlanPoint.first_reached(self, earliest: Part, from: Boat, to: Boat, gates: [Gateway]) -> Part? {
  claim if result is some(part) {
    part >= earliest and is_reached_at(part, self, from, to, gates)
  }

  if to.progress.passed < @buoys_before { return none }
  path = Segment { from: from.at, to: to.at }

  // The gateway that this move has to pass first, if any.
  ahead: read Gateway? = if from.progress.passed < @buoys_before {
    gates[@buoys_before - 1]
  } else {
    none
  }

  // Once the boat is moving away, it gets no nearer. So there's just one place to try.
  part = whole.partition_point(part => {
    part < earliest
      or is_short_of(ahead, part, path, from.progress)
      or (not @is_near_at(part, path) and @is_ahead_at(part, path))
  })

  if part < earliest or is_short_of(ahead, part, path, from.progress) { return none }
  if not @is_near_at(part, path) { return none }
  finish = gates[gates.size - 1].inner
  if to.progress.passed >= gates.size and side_at(part, path, finish) > 0 { none } else { part }
}

// Whether a boat that began the move with this progress still has one of the gates to cross.
fn is_short_of(gateway: read Gateway?, part: Int, path: Segment, progress: Progress) -> Bool {
  gates = gateway else return false
  (progress.inner < 1 and side_at(part, path, gates.inner) < 0)
    or (progress.outer < 1 and side_at(part, path, gates.outer) < 0)
}

pub fn PlanPoint.is_near(self, place: Point) -> Bool {
  @is_near_at(0, Segment { from: place, to: place })
}

fn PlanPoint.is_near_at(self, part: Int, path: Segment) -> Bool {
  east = i128(path.from.x - @at.x) * i128(whole - part) + i128(path.to.x - @at.x) * i128(part)
  north = i128(path.from.y - @at.y) * i128(whole - part) + i128(path.to.y - @at.y) * i128(part)
  radius = i128(@within * whole)
  east * east + north * north <= radius * radius
}

fn PlanPoint.is_ahead_at(self, part: Int, path: Segment) -> Bool {
  i128(dot(path.from, path.to, path.to)) * i128(part) < i128(dot(path.from, path.to, @at)) * whole
}

// It's below 0 before the gate, and above 0 beyond it.
fn side_at(part: Int, path: Segment, gate: Gate) -> i128 {
  i128(gate.line.side_of(path.from)) * i128(whole - part)
    + i128(gate.line.side_of(path.to)) * i128(part)
}
