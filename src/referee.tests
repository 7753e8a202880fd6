// Judges a track from the spec's words. It uses floats and angles, and none of the program's gates
// or crossing tests, so that it doesn't share their mistakes.
import math { pi, tau }
import ./course { Course }
import ./geometry { Point, bearing_of }
import ./track { Move, Track }

pub fn expect_fair(track: Track) {
  for move in track.moves {
    expect_afloat(move, track.course)
    expect_no_headway_into_the_wind(move, track.course)
    if move.to.tack != move.from.tack {
      expect move.to.second - move.from.second == track.course.turn_seconds
    } else {
      expect_sailable_at_each_second(move, track.course)
    }
  }

  if track.finish_second() is not none { expect_buoys_rounded(track) }
}

// The direction from one point to another, in radians counterclockwise from east.
fn direction(from: Point, to: Point) -> F64 { F64(to.y - from.y).atan2(F64(to.x - from.x)) }

fn sweep(center: Point, from: Point, to: Point) -> F64 {
  (direction(center, to) - direction(center, from) + pi).floor_mod(tau) - pi
}

// Solves for where the move's line meets the line of each edge of land.
fn expect_afloat(move: Move, course: Course) {
  path = move.from.at.vector_to(move.to.at)
  for corners in course.land {
    for i, corner in corners {
      edge = corner.vector_to(corners[(i + 1) % corners.size])
      gap = move.from.at.vector_to(corner)
      if path.cross(edge) == 0.0 { continue }
      along_path = gap.cross(edge) / path.cross(edge)
      along_edge = gap.cross(path) / path.cross(edge)
      expect not (0.0 <= along_path <= 1.0 and 0.0 <= along_edge <= 1.0)
    }
  }
}

// Takes away the current, and looks at what's left. The samples' boat points no closer than 45°.
fn expect_no_headway_into_the_wind(move: Move, course: Course) {
  if move.from.at == move.to.at { return }
  hours = F64(move.to.second - move.from.second) / 3600.0
  drift = course.current.velocity(move.from.at, move.from.second).scale(hours * 185_200.0)
  through_water = move.from.at.vector_to(move.to.at) - drift
  wind = course.wind.velocity(move.from.at, move.from.second).normalize_or_zero()
  rounding_error = 3.0  // Centimeters.
  expect -through_water.dot(wind) <= through_water.length() * (pi / 4.0).cos() + rounding_error

  // The wind is on the side that the boat says, so no turn goes uncounted.
  expect wind.cross(through_water) * move.from.tack.sign >= -rounding_error
  if move.to.tack != move.from.tack { expect through_water.length() <= rounding_error }
}

// Compares compass bearings, with the wind and the current where the boat is at each second.
fn expect_sailable_at_each_second(move: Move, course: Course) {
  if move.order is :anchor(_) {
    expect move.from.at == move.to.at
    return
  }

  seconds = F64(move.to.second - move.from.second)
  path = move.from.at.vector_to(move.to.at)
  over_ground = path.scale(1.0 / seconds)
  for elapsed in 0..=move.to.second - move.from.second {
    place = move.from.at.moved(path.scale(F64(elapsed) / seconds))
    second = move.from.second + elapsed
    way = over_ground - course.current.velocity(place, second).scale(185_200.0 / 3600.0)
    wind = course.wind.velocity(place, second)

    // A boat that only drifts ends within half a centimeter of where the current would take it.
    if wind.length() < 1e-12 or max(way.x.abs(), way.y.abs()) * seconds <= 0.5 + 1e-9 { continue }
    clockwise = bearing_of(way) - (bearing_of(wind) + 180.0)
    off_the_wind = (if move.from.tack is :port { clockwise } else { -clockwise }).floor_mod(360.0)
    expect off_the_wind > 0.0 and F64(course.polar.closest - 2) <= off_the_wind <= 182.0
  }
}

// The string test. Seen from a buoy, a string from the mark before, along the two legs, and on to
// the mark after has to sweep at least half a circle the required way.
fn expect_buoys_rounded(track: Track) {
  course = track.course
  seconds = [0] + track.at_gates().map(boat => Int(boat.second))
  marks = [course.start] + course.buoys.map(buoy => buoy.at) + [course.finish.middle()]
  expect seconds.size == marks.size and seconds.is_sorted()

  for i, buoy in course.buoys {
    var swept = 0.0, from = marks[i]
    for move in track.moves {
      if not seconds[i] <= move.to.second <= seconds[i + 2] { continue }
      swept += sweep(buoy.at, from, move.to.at)
      from = move.to.at
    }

    swept += sweep(buoy.at, from, marks[i + 2])
    expect (if buoy.side is :port { swept } else { -swept }) >= pi - 1e-9
  }
}
