// Judges a track from the spec's words. It uses floats and angles, and none of the program's gates
// or crossing tests, so that it doesn't share their mistakes.
import math { pi, tau }
import vectors { vec2 }
import ./course { Course }
import ./geometry { Point, Vector, bearing_of, toward, turn_between }
import ./laps { goes_around }
import ./plan { PlanPoint }
import ./polar { Polar }
import ./rounding { Buoy, Side, Which }
import ./track { Move, Track }

pub fn expect_fair(track: Track) {
  for move in track.moves {
    expect is_all_water(move.from.at, move.from.at.vector_to(move.to.at), track.course)
    expect_on_the_chart(move, track.course)
    expect_room_at_buoys(move, track.course)
    expect_speed_of_the_table(move, track.course)
    expect_no_headway_into_the_wind(move, track.course)
    if move.to.tack != move.from.tack {
      expect move.to.second - move.from.second == track.course.turn_seconds
    } else {
      expect_sailable_at_each_second(move, track.course)
    }
  }

  if track.finish_second() is not none { expect_buoys_rounded(track) }
}

// Returns the most turns that it begins in any one spell of flat calm.
pub fn most_turns_in_a_calm(track: Track) -> Int {
  var most = 0, turns = 0
  for move in track.moves {
    for second in move.from.second..=move.to.second {
      if track.course.wind.velocity(move.from.at, second).length() > 1e-12 {
        turns = 0
      } else if second == move.from.second and move.to.tack != move.from.tack {
        turns += 1
      }

      most = max(most, turns)
    }
  }

  most
}

// Until its seconds are up, it keeps its tack and goes only with the current, if at all.
pub fn expect_late(track: Track, late_seconds: Int) {
  for move in track.moves {
    if move.from.second >= late_seconds { break }
    expect move.to.second <= min(late_seconds, move.from.second + 10)
    expect move.to.tack == move.from.tack
    expect move.to.at == move.from.at or only_drifts(move, track.course)
  }
}

fn only_drifts(move: Move, course: Course) -> Bool {
  way = way_of(move, course)
  max(way.x.abs(), way.y.abs()) <= 0.5 + 1e-6
}

// Solves for where the path's line meets the line of each edge of land.
pub fn is_all_water(from: Point, path: Vector, course: Course) -> Bool {
  for corners in course.land {
    for i, corner in corners {
      edge = corner.vector_to(corners[(i + 1) % corners.size])
      gap = from.vector_to(corner)
      if path.cross(edge) == 0.0 { continue }
      along_path = gap.cross(edge) / path.cross(edge)
      along_edge = gap.cross(path) / path.cross(edge)
      if 0.0 <= along_path <= 1.0 and 0.0 <= along_edge <= 1.0 { return false }
    }
  }

  true
}

fn expect_on_the_chart(move: Move, course: Course) {
  for place in [move.from.at, move.to.at] {
    expect 0 <= place.x <= course.chart.high.x and 0 <= place.y <= course.chart.high.y
  }
}

// Finds the place along the move that's nearest to each buoy.
fn expect_room_at_buoys(move: Move, course: Course) {
  path = move.from.at.vector_to(move.to.at)
  for buoy in course.buoys {
    gap = move.from.at.vector_to(buoy.at)
    share = (gap.dot(path) / max(path.length_squared(), 1.0)).clamp(0.0, 1.0)
    expect (gap - path.scale(share)).length() >= F64(course.buoy_room) - 1e-6
  }
}

// Returns the centimeters that one knot covers during the move.
fn per_knot(move: Move) -> F64 { F64(move.to.second - move.from.second) / 3600.0 * 185_200.0 }

// Takes away the current where the move begins.
fn way_of(move: Move, course: Course) -> Vector {
  drift = course.current.velocity(move.from.at, move.from.second).scale(per_knot(move))
  move.from.at.vector_to(move.to.at) - drift
}

// Reads between the points of a graph, which is level past the last one.
fn read_off(graph: [(F64, F64)], x: F64) -> F64 {
  for i in 1..graph.size {
    ((x1, y1), (x2, y2)) = (graph[i - 1], graph[i])
    if x <= x2 { return (y1 * (x2 - x) + y2 * (x - x1)) / (x2 - x1) }
  }

  graph[graph.size - 1].1
}

pub fn knots_in_table(polar: Polar, angle: Int, wind: F64) -> F64 {
  if angle < polar.rows[0].angle { return 0.0 }
  by_angle = polar.rows.map(row => {
    var by_wind: List<(F64, F64)> = [(0.0, 0.0)]
    for i, listed in polar.winds { by_wind.push((F64(listed), F64(row.knots[i]))) }
    (F64(row.angle), read_off(by_wind, wind))
  })

  read_off(by_angle, F64(angle))
}

// Turns the wind's own arrow by the angle that was steered, and gives it the table's length.
fn expect_speed_of_the_table(move: Move, course: Course) {
  :sail(angle, _) = move.order else return
  wind = course.wind.velocity(move.from.at, move.from.second)
  upwind = wind.normalize_or_zero().scale(-1.0)
  clockwise = F64(if move.from.tack is :port { angle } else { -angle }).to_radians()
  bow = upwind.scale(clockwise.cos()) + vec2(upwind.y, -upwind.x).scale(clockwise.sin())
  expected = bow.scale(knots_in_table(course.polar, angle, wind.length()) * per_knot(move))

  // The drift and the headway are each rounded by up to half a centimeter.
  error = way_of(move, course) - expected
  expect max(error.x.abs(), error.y.abs()) <= 1.0 + 1e-6
}

// The samples' boats point no closer than 45°.
fn expect_no_headway_into_the_wind(move: Move, course: Course) {
  if move.from.at == move.to.at { return }
  through_water = way_of(move, course)
  wind = course.wind.velocity(move.from.at, move.from.second).normalize_or_zero()
  rounding_error = 3.0  // Centimeters.
  expect -through_water.dot(wind) <= through_water.length() * (pi / 4.0).cos() + rounding_error

  // The wind is on the side that the boat says, so no turn goes uncounted.
  expect wind.cross(through_water) * move.from.tack.sign >= -rounding_error
  if move.to.tack != move.from.tack { expect through_water.length() <= rounding_error }
}

// Compares compass bearings, with the wind and the current where the boat is at each second.
fn expect_sailable_at_each_second(move: Move, course: Course) {
  if move.order is :anchor(_) {
    expect move.from.at == move.to.at
    return
  }

  if move.order is :drift(_) {
    expect only_drifts(move, course) and move.to.second - move.from.second <= 10
    return
  }

  seconds = F64(move.to.second - move.from.second)
  path = move.from.at.vector_to(move.to.at)
  over_ground = path.scale(1.0 / seconds)
  for elapsed in 0..=move.to.second - move.from.second {
    place = move.from.at.moved(path.scale(F64(elapsed) / seconds))
    second = move.from.second + elapsed
    way = over_ground - course.current.velocity(place, second).scale(185_200.0 / 3600.0)
    wind = course.wind.velocity(place, second)

    // A boat that only drifts ends within half a centimeter of where the current would take it.
    if wind.length() < 1e-12 or max(way.x.abs(), way.y.abs()) * seconds <= 0.5 + 1e-9 { continue }
    clockwise = bearing_of(way) - (bearing_of(wind) + 180.0)
    off_the_wind = (if move.from.tack is :port { clockwise } else { -clockwise }).floor_mod(360.0)
    expect off_the_wind > 0.0 and F64(course.polar.closest - 2) <= off_the_wind <= 182.0
  }
}

// A boat passes each buoy with only water between them, and goes around it. Its track also catches
// on the buoy when it's pulled tight, unless an island may be holding it off.
fn expect_buoys_rounded(track: Track) {
  course = track.course
  seconds = track.at_gates().map(boat => Int(boat.second))
  expect seconds.size == course.buoys.size + 1 and seconds.is_sorted()

  has_island = course.land.any(corners => corners.all(corner => course.chart.has(corner)))
  for index, buoy in course.buoys {
    (move, place) = passing(track, index)
    behind = buoy.at.vector_to(move.from.at) + place
    expect has_on_its_side(move, buoy)
    expect is_all_water(buoy.at, behind, course) or has_passed_inside(track, index, behind)
    expect slack_strings(track, index).any(string => {
      goes_around(string.map(offset => buoy.at.moved(offset)), buoy, course)
    })

    expect degrees_around(track, index) is not none or (has_island and land_has_a_say(track, index))
  }
}

fn has_on_its_side(move: Move, buoy: Buoy) -> Bool {
  move.from.at.vector_to(move.to.at).cross(move.from.at.vector_to(buoy.at)) * sign_of(buoy.side)
    > 0.0
}

// A boat may complete its rounding behind a rock, if it has passed between the two on that leg.
fn has_passed_inside(track: Track, index: Int, behind: Vector) -> Bool {
  (buoy, after) = (track.course.buoys[index], track.at_gates())
  first = if index == 0 { 0 } else { Int(after[index - 1].second) }
  for move in track.moves {
    if not (first < move.to.second <= after[index].second and has_on_its_side(move, buoy)) {
      continue
    }

    for tenths in 0..=10 {
      offset = buoy.at.vector_to(move.from.at)
        + move.from.at.vector_to(move.to.at).scale(F64(tenths) / 10.0)
      is_behind = turn_between(bearing_of(behind), bearing_of(offset)).abs() < 60.0
      if is_behind and is_all_water(buoy.at, offset, track.course) { return true }
    }
  }

  false
}

pub fn sign_of(side: Side) -> F64 {
  if side is :port { 1.0 } else { -1.0 }
}

// Returns the move that passed a buoy or the finish, and how far the boat had gone in it by then.
fn passing(track: Track, gate: Int) -> (Move, Vector) {
  time = time_of_gate(track, gate) else panic("it wasn't passed")
  move = track.moves.first_where(move => move.to == track.at_gates()[gate]) else panic("no move")
  (move, move.from.at.vector_to(move.to.at).scale(1.0 - (time.ceil() - time)))
}

// Returns how far a finisher's string bends around a buoy, or none if it doesn't catch on it.
pub fn degrees_around(track: Track, index: Int) -> F64? {
  strings_around(track, index)
    .filter_map(bends => degrees_at(track.course.buoys[index], bends))
    .min()
}

// Whether a string through these places catches on the buoy, when it's pulled tight in the water.
pub fn catches(places: [Point], buoy: Buoy, course: Course) -> Bool {
  string = places.map(place => buoy.at.vector_to(place))
  degrees_at(buoy, pulled_tight(string, pegs_around(buoy.at, vec2(0.0, 0.0), course))) is not none
}

fn degrees_at(buoy: Buoy, bends: [Bend]) -> F64? {
  bend = try bends.first_where(bend => bend.is_buoy and bend.way == sign_of(buoy.side))
  (bend.leaving - bend.arriving).abs().to_degrees()
}

fn land_has_a_say(track: Track, index: Int) -> Bool {
  at = track.course.buoys[index].at
  marks = marks_of(track.course)
  [marks[index], marks[index + 2]].any(
    mark => not is_all_water(at, at.vector_to(mark), track.course)
  ) or strings_around(track, index).any(bends => bends[1..].any(bend => not bend.is_buoy))
}

fn marks_of(course: Course) -> List<Point> {
  [course.start] + course.buoys.map(buoy => buoy.at) + [course.finish.middle()]
}

// A string goes from the mark before a buoy, along the two legs, and on to the mark after. At the
// finish, it may end at the line's middle or where the boat crosses. Places are from the buoy.
fn slack_strings(track: Track, index: Int) -> List<List<Vector>> {
  course = track.course
  (at, marks, after) = (course.buoys[index].at, marks_of(course), track.at_gates())
  at_gate = List.filled_by(after.size, gate => {
    (move, place) = passing(track, gate)
    at.vector_to(move.from.at) + place
  })

  var places: List<Vector> = [at.vector_to(marks[index])]
  if index > 0 { places.push(at_gate[index - 1]) }
  first = if index == 0 { 0 } else { Int(after[index - 1].second) }
  for move in track.moves {
    if first <= move.to.second < after[index + 1].second { places.push(at.vector_to(move.to.at)) }
  }

  places.push(at_gate[index + 1])
  var strings: List<List<Vector>> = [places + [at.vector_to(marks[index + 2])]]
  if index == course.buoys.size - 1 { strings.push(places) }
  strings
}

fn strings_around(track: Track, index: Int) -> List<List<Bend>> {
  at = track.course.buoys[index].at
  (move, place) = passing(track, index)

  // The buoy has a hair's width, so that a straight string touches it.
  nudge = (at.vector_to(move.from.at) + place).normalize_or_zero().scale(0.01)
  pegs = pegs_around(at, nudge, track.course)
  slack_strings(track, index).map(places => pulled_tight(places, pegs))
}

// Returns the buoy, and then the land's corners. Each is moved a little in its own direction, so
// that it's in line with no two other places.
fn pegs_around(buoy: Point, nudge: Vector, course: Course) -> List<Vector> {
  pegs = [nudge] + course.land.flat_map(corners => corners.map(corner => buoy.vector_to(corner)))
  List.filled_by(pegs.size, i => pegs[i] + toward(F64(i + 1) * 137.508).scale(1e-4))
}

// A string comes to a peg in one direction, and leaves it in another. Both are in radians, and
// `way` is 1 if it bends counterclockwise and -1 if not.
data Bend { at: Vector, is_buoy: Bool, way: F64, arriving: F64, leaving: F64 }

// Ties a string at the first place, and carries its other end through the rest, keeping it tight.
// It catches on each peg that it swings into, and comes off again if it swings back. The first peg
// is the buoy.
fn pulled_tight(places: [Vector], pegs: [Vector]) -> List<Bend> {
  var bends: List<Bend> = [
    Bend { at: places[0], is_buoy: false, way: 0.0, arriving: 0.0, leaving: 0.0 },
  ]
  for i in 1..places.size {
    (from, path) = (places[i - 1], places[i] - places[i - 1])
    loop {
      last = bends[bends.size - 1]
      swing = radians_to(places[i] - last.at, last.leaving)
      way = if swing > 0.0 { 1.0 } else { -1.0 }
      slack = (last.leaving - last.arriving).abs()
      comes_off = last.way == -way and slack < swing.abs()
      var radians = if comes_off { slack } else { swing.abs() }, caught: Int? = none
      for index, peg in pegs {
        if peg == last.at or path.cross(peg - from) * path.cross(last.at - from) <= 0.0 { continue }
        to_peg = way * radians_to(peg - last.at, last.leaving)
        if 1e-13 < to_peg < radians {
          radians = to_peg
          caught = index
        }
      }

      heading = last.leaving + way * radians
      if caught is none and comes_off {
        _ = bends.pop()
        continue
      }

      bends[bends.size - 1].leaving = heading
      peg = caught else break
      bends.push(Bend {
        at: pegs[peg],
        is_buoy: peg == 0,
        way,
        arriving: heading,
        leaving: heading,
      })
    }
  }

  bends
}

// Returns the shorter turn from a direction to an arrow. Both count counterclockwise from east.
fn radians_to(arrow: Vector, direction: F64) -> F64 {
  (arrow.y.atan2(arrow.x) - direction + pi).floor_mod(tau) - pi
}

// Counts the points that the track reaches in order, each after the printed times of the buoys
// before its leg. `slack` widens each circle, in centimeters. Times are in moves from the start.
pub fn points_reached(track: Track, points: [PlanPoint], slack: F64 = 1e-6) -> Int {
  var now = 0.0
  for count, point in points {
    if point.buoys_before > 0 {
      now = max(now, time_of_gate(track, point.buoys_before - 1) else return count)
    }

    now = first_time_near(track, point.at, F64(point.within) + slack, now) else return count
    if time_of_gate(track, track.course.buoys.size) is some(end) and now > end + 1e-9 {
      return count
    }
  }

  points.size
}

fn time_of_gate(track: Track, gate: Int) -> F64? {
  after = try track.at_gates().get(gate)
  index = try track.moves.find_where(move => move.to == after)
  move = track.moves[index]
  shares = Which.all.filter(which => move.from.progress.count(which) < 1).map(which => {
    line = track.course.gates[gate].gate(which).line
    along = line.from.vector_to(line.to)
    move.from.at.vector_to(line.from).cross(along) / move.from.at.vector_to(move.to.at).cross(along)
  })

  F64(index) + (try shares.max())
}

// Solves for where each move's line enters and leaves the circle.
fn first_time_near(track: Track, center: Point, radius: F64, earliest: F64) -> F64? {
  if earliest == 0.0 and track.course.start.distance_to(center) <= radius { return 0.0 }
  for index, move in track.moves {
    (path, gap) = (move.from.at.vector_to(move.to.at), move.from.at.vector_to(center))
    if move.from.at == move.to.at { continue }
    half_chord_squared = radius * radius - path.cross(gap).powi(2) / path.length_squared()
    if half_chord_squared < 0.0 { continue }
    middle = F64(index) + gap.dot(path) / path.length_squared()
    half = half_chord_squared.sqrt() / path.length()
    time = max(max(middle - half, F64(index)), earliest)
    if time <= min(middle + half, F64(index + 1)) { return time }
  }

  none
}
