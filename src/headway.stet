// Judges a move under sail at each whole second, by the wind that's blowing there and then.
import ./boat { Boat, Weather, knot }
import ./course { Course }
import ./geometry { Point, Vector }
import ./polar { Angle }

// In knots. Readings that cancel each other leave a rounding error, and not exactly 0.
const flat_calm = 1e-12

// In degrees. It's a little less than the rule's 2, to leave room for rounding in the picture.
const allowance = 1.9

// The rule. Both ends of the move count, so at the second where two moves meet, both are judged.
pub spec fn is_fair_headway(from: Boat, to: Boat, course: Course) -> Bool {
  every second in from.second..=to.second { is_fair_at(second, from, to, course) }
}

spec fn is_fair_at(second: Int, from: Boat, to: Boat, course: Course) -> Bool {
  place = place_at(second, from, to)
  wind = course.wind.velocity(place, second)
  angle = angle_to_wind(from, to, wind, course.current.velocity(place, second)) else return true
  angle > 0.0 and F64(course.polar.closest) - 2.0 <= angle <= 182.0
}

// Returns the first second at which the boat is too close to the wind, or has it on the wrong side.
// `weather` is where the move begins.
pub fn first_foul(from: Boat, to: Boat, course: Course, weather: Weather) -> Int? {
  claim if result is none { is_fair_headway(from, to, course) }

  for second in from.second..to.second + 1 {
    if is_foul_at(second, from, to, course, weather) { return second }
  }

  none
}

pub fn is_foul_at(second: Int, from: Boat, to: Boat, course: Course, weather: Weather) -> Bool {
  claim result or is_fair_at(second, from, to, course)

  place = place_at(second, from, to)
  wind = course.wind.velocity(place, second)
  way = angle_to_wind(from, to, wind, course.current.velocity(place, second))

  // The bow points along the way that the boat had at first, and has to keep out of the wind too.
  bow = angle_to_wind(from, to, wind, weather.current)
  not (is_allowed(way, course.polar.closest) and is_allowed(bow, course.polar.closest))
}

// A table may go to within a degree of the wind, where the whole allowance would be too much.
fn is_allowed(to_wind: F64?, closest: Angle) -> Bool {
  angle = to_wind else return true
  max(F64(closest) - allowance, F64(closest) / 2.0) <= angle <= 180.0 + allowance
}

// A move is a straight line over the ground, at one speed.
fn place_at(second: Int, from: Boat, to: Boat) -> Point {
  share = F64(second - from.second) / F64(to.second - from.second)
  from.at.moved(from.at.vector_to(to.at).scale(share))
}

// Returns the degrees between the wind and the boat's way through the water, from 0 to 360. Past
// 180, the wind is on the wrong side for its tack. It's none in a calm, or if the boat only drifts.
fn angle_to_wind(from: Boat, to: Boat, wind: Vector, current: Vector) -> F64? {
  drift = current.scale(knot * F64(to.second - from.second))
  if wind.length() < flat_calm or to.at == from.at.moved(drift) { return none }
  way = from.at.vector_to(to.at) - drift
  180.0 - (from.tack.sign * wind.cross(way)).atan2(wind.dot(way)).to_degrees()
}
