// Judges a track from the spec's words. It uses floats and angles, and none of the program's gates
// or crossing tests, so that it doesn't share their mistakes.
import math { pi, tau }
import vectors { vec2 }
import ./course { Course }
import ./geometry { Point, Vector, bearing_of }
import ./plan { PlanPoint }
import ./polar { Polar }
import ./track { Move, Track }

pub fn expect_fair(track: Track) {
  for move in track.moves {
    expect_afloat(move, track.course)
    expect_on_the_chart(move, track.course)
    expect_room_at_buoys(move, track.course)
    expect_speed_of_the_table(move, track.course)
    expect_no_headway_into_the_wind(move, track.course)
    if move.to.tack != move.from.tack {
      expect move.to.second - move.from.second == track.course.turn_seconds
    } else {
      expect_sailable_at_each_second(move, track.course)
    }
  }

  if track.finish_second() is not none { expect_buoys_rounded(track) }
}

// Until its seconds are up, it keeps its tack and goes only with the current, if at all.
pub fn expect_late(track: Track, late_seconds: Int) {
  for move in track.moves {
    if move.from.second >= late_seconds { break }
    expect move.to.second <= min(late_seconds, move.from.second + 10)
    expect move.to.tack == move.from.tack
    expect move.to.at == move.from.at or only_drifts(move, track.course)
  }
}

fn only_drifts(move: Move, course: Course) -> Bool {
  way = way_of(move, course)
  max(way.x.abs(), way.y.abs()) <= 0.5 + 1e-6
}

// The direction from one point to another, in radians counterclockwise from east.
fn direction(from: Point, to: Point) -> F64 { F64(to.y - from.y).atan2(F64(to.x - from.x)) }

fn sweep(center: Point, from: Point, to: Point) -> F64 {
  (direction(center, to) - direction(center, from) + pi).floor_mod(tau) - pi
}

// Solves for where the move's line meets the line of each edge of land.
fn expect_afloat(move: Move, course: Course) {
  path = move.from.at.vector_to(move.to.at)
  for corners in course.land {
    for i, corner in corners {
      edge = corner.vector_to(corners[(i + 1) % corners.size])
      gap = move.from.at.vector_to(corner)
      if path.cross(edge) == 0.0 { continue }
      along_path = gap.cross(edge) / path.cross(edge)
      along_edge = gap.cross(path) / path.cross(edge)
      expect not (0.0 <= along_path <= 1.0 and 0.0 <= along_edge <= 1.0)
    }
  }
}

fn expect_on_the_chart(move: Move, course: Course) {
  for place in [move.from.at, move.to.at] {
    expect 0 <= place.x <= course.chart.high.x and 0 <= place.y <= course.chart.high.y
  }
}

// Finds the place along the move that's nearest to each buoy.
fn expect_room_at_buoys(move: Move, course: Course) {
  path = move.from.at.vector_to(move.to.at)
  for buoy in course.buoys {
    gap = move.from.at.vector_to(buoy.at)
    share = (gap.dot(path) / max(path.length_squared(), 1.0)).clamp(0.0, 1.0)
    expect (gap - path.scale(share)).length() >= F64(course.buoy_room) - 1e-6
  }
}

// Returns the centimeters that one knot covers during the move.
fn per_knot(move: Move) -> F64 { F64(move.to.second - move.from.second) / 3600.0 * 185_200.0 }

// Takes away the current where the move begins.
fn way_of(move: Move, course: Course) -> Vector {
  drift = course.current.velocity(move.from.at, move.from.second).scale(per_knot(move))
  move.from.at.vector_to(move.to.at) - drift
}

// Reads between the points of a graph, which is level past the last one.
fn read_off(graph: [(F64, F64)], x: F64) -> F64 {
  for i in 1..graph.size {
    ((x1, y1), (x2, y2)) = (graph[i - 1], graph[i])
    if x <= x2 { return (y1 * (x2 - x) + y2 * (x - x1)) / (x2 - x1) }
  }

  graph[graph.size - 1].1
}

pub fn knots_in_table(polar: Polar, angle: Int, wind: F64) -> F64 {
  if angle < polar.rows[0].angle { return 0.0 }
  by_angle = polar.rows.map(row => {
    var by_wind: List<(F64, F64)> = [(0.0, 0.0)]
    for i, listed in polar.winds { by_wind.push((F64(listed), F64(row.knots[i]))) }
    (F64(row.angle), read_off(by_wind, wind))
  })

  read_off(by_angle, F64(angle))
}

// Turns the wind's own arrow by the angle that was steered, and gives it the table's length.
fn expect_speed_of_the_table(move: Move, course: Course) {
  :sail(angle, _) = move.order else return
  wind = course.wind.velocity(move.from.at, move.from.second)
  upwind = wind.normalize_or_zero().scale(-1.0)
  clockwise = F64(if move.from.tack is :port { angle } else { -angle }).to_radians()
  bow = upwind.scale(clockwise.cos()) + vec2(upwind.y, -upwind.x).scale(clockwise.sin())
  expected = bow.scale(knots_in_table(course.polar, angle, wind.length()) * per_knot(move))

  // The drift and the headway are each rounded by up to half a centimeter.
  error = way_of(move, course) - expected
  expect max(error.x.abs(), error.y.abs()) <= 1.0 + 1e-6
}

// The samples' boats point no closer than 45°.
fn expect_no_headway_into_the_wind(move: Move, course: Course) {
  if move.from.at == move.to.at { return }
  through_water = way_of(move, course)
  wind = course.wind.velocity(move.from.at, move.from.second).normalize_or_zero()
  rounding_error = 3.0  // Centimeters.
  expect -through_water.dot(wind) <= through_water.length() * (pi / 4.0).cos() + rounding_error

  // The wind is on the side that the boat says, so no turn goes uncounted.
  expect wind.cross(through_water) * move.from.tack.sign >= -rounding_error
  if move.to.tack != move.from.tack { expect through_water.length() <= rounding_error }
}

// Compares compass bearings, with the wind and the current where the boat is at each second.
fn expect_sailable_at_each_second(move: Move, course: Course) {
  if move.order is :anchor(_) {
    expect move.from.at == move.to.at
    return
  }

  if move.order is :drift(_) {
    expect only_drifts(move, course) and move.to.second - move.from.second <= 10
    return
  }

  seconds = F64(move.to.second - move.from.second)
  path = move.from.at.vector_to(move.to.at)
  over_ground = path.scale(1.0 / seconds)
  for elapsed in 0..=move.to.second - move.from.second {
    place = move.from.at.moved(path.scale(F64(elapsed) / seconds))
    second = move.from.second + elapsed
    way = over_ground - course.current.velocity(place, second).scale(185_200.0 / 3600.0)
    wind = course.wind.velocity(place, second)

    // A boat that only drifts ends within half a centimeter of where the current would take it.
    if wind.length() < 1e-12 or max(way.x.abs(), way.y.abs()) * seconds <= 0.5 + 1e-9 { continue }
    clockwise = bearing_of(way) - (bearing_of(wind) + 180.0)
    off_the_wind = (if move.from.tack is :port { clockwise } else { -clockwise }).floor_mod(360.0)
    expect off_the_wind > 0.0 and F64(course.polar.closest - 2) <= off_the_wind <= 182.0
  }
}

// The string test. Seen from a buoy, a string from the mark before, along the two legs, and on to
// the mark after has to sweep at least half a circle the required way. At the finish, it may end at
// the line's middle or where the boat crosses.
fn expect_buoys_rounded(track: Track) {
  course = track.course
  seconds = [0] + track.at_gates().map(boat => Int(boat.second))
  marks = [course.start] + course.buoys.map(buoy => buoy.at) + [course.finish.middle()]
  expect seconds.size == marks.size and seconds.is_sorted()

  for i, buoy in course.buoys {
    var swept = 0.0, from = marks[i]
    for move in track.moves {
      if not seconds[i] <= move.to.second <= seconds[i + 2] { continue }
      swept += sweep(buoy.at, from, move.to.at)
      from = move.to.at
    }

    var ends: List<Point> = [marks[i + 2]]
    if i == course.buoys.size - 1 { ends.push(place_of_finish(track)) }
    sign = if buoy.side is :port { 1.0 } else { -1.0 }
    expect ends.any(end => sign * (swept + sweep(buoy.at, from, end)) >= pi - 1e-9)
  }
}

fn place_of_finish(track: Track) -> Point {
  time = time_of_gate(track, track.course.buoys.size) else panic("it didn't finish")
  last = track.moves[track.moves.size - 1]
  last.from.at.moved(last.from.at.vector_to(last.to.at).scale(time - F64(track.moves.size - 1)))
}

// Counts the points that the track reaches in order, each after the printed times of the buoys
// before its leg. `slack` widens each circle, in centimeters. Times are in moves from the start.
pub fn points_reached(track: Track, points: [PlanPoint], slack: F64 = 1e-6) -> Int {
  var now = 0.0
  for count, point in points {
    if point.buoys_before > 0 {
      now = max(now, time_of_gate(track, point.buoys_before - 1) else return count)
    }

    now = first_time_near(track, point.at, F64(point.within) + slack, now) else return count
    if time_of_gate(track, track.course.buoys.size) is some(end) and now > end + 1e-9 {
      return count
    }
  }

  points.size
}

fn time_of_gate(track: Track, gate: Int) -> F64? {
  after = try track.at_gates().get(gate)
  index = try track.moves.find_where(move => move.to == after)
  (move, line) = (track.moves[index], track.course.gates[gate].line)
  along = line.from.vector_to(line.to)
  F64(index)
    + move.from.at.vector_to(line.from).cross(along) / move.from.at.vector_to(move.to.at)
      .cross(along)
}

// Solves for where each move's line enters and leaves the circle.
fn first_time_near(track: Track, center: Point, radius: F64, earliest: F64) -> F64? {
  if earliest == 0.0 and track.course.start.distance_to(center) <= radius { return 0.0 }
  for index, move in track.moves {
    (path, gap) = (move.from.at.vector_to(move.to.at), move.from.at.vector_to(center))
    if move.from.at == move.to.at { continue }
    half_chord_squared = radius * radius - path.cross(gap).powi(2) / path.length_squared()
    if half_chord_squared < 0.0 { continue }
    middle = F64(index) + gap.dot(path) / path.length_squared()
    half = half_chord_squared.sqrt() / path.length()
    time = max(max(middle - half, F64(index)), earliest)
    if time <= min(middle + half, F64(index + 1)) { return time }
  }

  none
}
