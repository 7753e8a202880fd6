// Judges a move under sail at each whole second, by the wind that's blowing there and then.
import ./boat { Boat, knot }
import ./course { Course }
import ./geometry { Point, Vector }

// In knots. Readings that cancel each other leave a rounding error, and not exactly 0.
const flat_calm = 1e-12

// The rule. Both ends of the move count, so at the second where two moves meet, both are judged.
pub spec fn is_fair_headway(from: Boat, to: Boat, course: Course) -> Bool {
  every second in from.second..=to.second {
    place = place_at(second, from, to)
    wind = course.wind.velocity(place, second)
    if angle_to_wind(from, to, wind, course.current.velocity(place, second)) is some(angle) {
      angle > 0.0 and F64(course.polar.closest) - 2.0 <= angle <= 182.0
    }
  }
}

// A move is a straight line over the ground, at one speed.
fn place_at(second: Int, from: Boat, to: Boat) -> Point {
  share = F64(second - from.second) / F64(to.second - from.second)
  from.at.moved(from.at.vector_to(to.at).scale(share))
}

// Returns the degrees between the wind and the boat's way through the water, from 0 to 360. Past
// 180, the wind is on the wrong side for its tack. It's none in a calm, or if the boat only drifts.
fn angle_to_wind(from: Boat, to: Boat, wind: Vector, current: Vector) -> F64? {
  drift = current.scale(knot * F64(to.second - from.second))
  if wind.length() < flat_calm or to.at == from.at.moved(drift) { return none }
  way = from.at.vector_to(to.at) - drift
  (from.tack.sign * wind.cross(way)).atan2(-wind.dot(way)).to_degrees().floor_mod(360.0)
}
