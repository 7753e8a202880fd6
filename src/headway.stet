// Judges a move under sail at each whole second, by the wind that's blowing there and then.
import ./boat { Boat, Weather, knot }
import ./course { Course }
import ./geometry { Point, Vector }
import ./polar { Angle }

// In knots. Readings that cancel each other leave a rounding error, and not exactly 0.
pub const flat_calm = 1e-12

// In degrees. It's a little less than the rule's 2, to leave room for rounding in the picture.
const allowance = 1.9

// The rule. Both ends of the move count, so at the second where two moves meet, both are judged.
pub spec fn is_fair_headway(from: Boat, to: Boat, course: Course) -> Bool {
  every second in from.second..=to.second { is_fair_at(second, from, to, course) }
}

// The rule calls none of the code below, so that a slip there can't be in both. Don't merge them.
spec fn is_fair_at(second: Int, from: Boat, to: Boat, course: Course) -> Bool {
  any place: Point {
    is_place_at(place, second, from, to)
      and is_fair_in(
        course.wind.velocity(place, second),
        course.current.velocity(place, second),
        from,
        to,
        course.polar.closest,
      )
  }
}

// Whether a boat that goes straight at one speed is here at this second, to the nearest centimeter.
spec fn is_place_at(place: Point, second: Int, from: Boat, to: Boat) -> Bool {
  (elapsed, seconds) = (second - from.second, to.second - from.second)
  is_share(place.x - from.at.x, to.at.x - from.at.x, elapsed, seconds)
    and is_share(place.y - from.at.y, to.at.y - from.at.y, elapsed, seconds)
}

// Whether `share` is within 0.502 of `total * part / whole`.
spec fn is_share(share: Int, total: Int, part: Int, whole: Int) -> Bool {
  (F64(share) * F64(whole) - F64(total) * F64(part)).abs() <= 0.502 * F64(whole)
}

spec fn is_fair_in(wind: Vector, current: Vector, from: Boat, to: Boat, closest: Angle) -> Bool {
  per_knot = 185_200.0 / 3600.0 * F64(to.second - from.second)
  (drift_x, drift_y) = (current.x * per_knot, current.y * per_knot)
  is_calm = (wind.x * wind.x + wind.y * wind.y).sqrt() < 1e-12
  only_drifts = F64(to.at.x) == (F64(from.at.x) + drift_x).round()
    and F64(to.at.y) == (F64(from.at.y) + drift_y).round()

  // With the wind at its back, a boat on port tack goes to the left.
  (way_x, way_y) = (F64(to.at.x - from.at.x) - drift_x, F64(to.at.y - from.at.y) - drift_y)
  downwind = wind.x * way_x + wind.y * way_y
  leftward = wind.x * way_y - wind.y * way_x
  across = (if from.tack is :port { 1.0 } else { -1.0 }) * leftward
  angle = 180.0 - across.atan2(downwind).to_degrees()
  is_calm or only_drifts or (angle > 0.0 and F64(closest) - 2.0 <= angle <= 182.0)
}

// Returns the first second at which the boat is too close to the wind, or has it on the wrong side.
// `weather` is where the move begins.
pub fn first_foul(from: Boat, to: Boat, course: Course, weather: Weather) -> Int? {
  require 0 < to.second - from.second <= 60

  claim if result is none { is_fair_headway(from, to, course) }

  for second in from.second..to.second + 1 {
    if is_foul_at(second, from, to, course, weather) { return second }
  }

  none
}

pub fn is_foul_at(second: Int, from: Boat, to: Boat, course: Course, weather: Weather) -> Bool {
  require 0 < to.second - from.second <= 60, from.second <= second <= to.second

  claim result or is_fair_at(second, from, to, course)

  place = place_at(second, from, to)
  wind = course.wind.velocity(place, second)
  way = angle_to_wind(from, to, wind, course.current.velocity(place, second))

  // The bow points along the way that the boat had at first, and has to keep out of the wind too.
  bow = angle_to_wind(from, to, wind, weather.current)
  not (is_allowed(way, course.polar.closest) and is_allowed(bow, course.polar.closest))
}

// A table may go to within a degree of the wind, where the whole allowance would be too much.
fn is_allowed(to_wind: F64?, closest: Angle) -> Bool {
  claim if result and closest > 0 and to_wind is some(angle) {
    angle > 0.0 and F64(closest) - 2.0 <= angle <= 182.0
  }

  angle = to_wind else return true
  max(F64(closest) - allowance, F64(closest) / 2.0) <= angle <= 180.0 + allowance
}

// A move is a straight line over the ground, at one speed.
fn place_at(second: Int, from: Boat, to: Boat) -> Point {
  require 0 < to.second - from.second <= 60, from.second <= second <= to.second

  claim is_place_at(result, second, from, to)

  share = F64(second - from.second) / F64(to.second - from.second)
  place = from.at.moved(from.at.vector_to(to.at).scale(share))

  // Rounding to a centimeter is nearly all of the error, on each axis.
  spec elapsed = second - from.second
  proof is_near_share(place.x - from.at.x, to.at.x - from.at.x, elapsed, to.second - from.second)
  proof is_near_share(place.y - from.at.y, to.at.y - from.at.y, elapsed, to.second - from.second)
  place
}

proof fn is_near_share(share: Int, total: Int, part: Int, whole: Int) {
  require share.abs() <= 2_000_000_000,
    total.abs() <= 2_000_000_000,
    0 <= part <= whole <= 60,
    whole > 0
  require (F64(share) - F64(total) * (F64(part) / F64(whole))).abs() <= 0.501
  claim is_share(share, total, part, whole)
}

// Returns the degrees between the wind and the boat's way through the water, from 0 to 360. Past
// 180, the wind is on the wrong side for its tack. It's none in a calm, or if the boat only drifts.
fn angle_to_wind(from: Boat, to: Boat, wind: Vector, current: Vector) -> F64? {
  claim every closest: Angle {
    if closest > 0 and is_allowed(result, closest) { is_fair_in(wind, current, from, to, closest) }
  }

  drift = current.scale(knot * F64(to.second - from.second))
  if wind.length() < flat_calm or to.at == from.at.moved(drift) { return none }
  way = from.at.vector_to(to.at) - drift
  180.0 - (from.tack.sign * wind.cross(way)).atan2(wind.dot(way)).to_degrees()
}
