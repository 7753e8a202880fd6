// The boat that simply heads for the next buoy. It allows for the current that it's in, goes around
// land and beats when it has to, but it never looks for better wind or water.
import ./boat { Boat, MoveSeconds, Order, Tack, seconds_per_move }
import ./course { Course }
import ./geometry { Point, bearing_of, turn_between }
import ./polar { Angle }
import ./track { Track }
import ./waterway { Waypoint }

const nearby = 2_000.0  // Centimeters.

// In degrees. A boat that misses its aim by less than the first has no reason to turn, and one that
// misses by less than the second will get there without another.
const tolerable_error = 10.0
const fetching_error = 2.0

// An order, and by how many degrees it misses the aim. A boat is pinned when something is in the
// way of an order that would miss by less.
data Choice { order: Order, error: F64, is_pinned: Bool }

// Sails until the boat finishes, runs out of time or sees no way on.
pub fn race(course: Course) -> Track {
  var track = Track(course, :starboard), way = List<Waypoint>(), gate = 0
  while not track.boat.has_finished(course) {
    here = Waypoint.of(track.boat)
    if here.progress.passed > gate or farthest_in_sight(way, here, course) is none {
      gate = max(gate, here.progress.passed)
      way = waterway.find(course, here, gate) else break
    }

    // It never aims at an earlier waypoint again, which could lead it back around a buoy.
    behind = farthest_in_sight(way, here, course) else panic("a new way starts in sight")
    way.remove_range(0, behind)
    aim = way[0]
    if track.moves.is_empty() { track = Track(course, starting_tack(course, aim.at)) }
    if not track.follow(next_order(track, aim)) { break }
  }

  track
}

fn farthest_in_sight(way: [Waypoint], here: Waypoint, course: Course) -> Int? {
  way.find_last_where(ahead => ahead != here and here.can_see(ahead, course))
}

fn starting_tack(course: Course, aim: Point) -> Tack {
  wind_from = Boat.at_start(course, :port).weather(course).wind_from
  off_the_wind = turn_between(wind_from, bearing_of(course.start.vector_to(aim)))
  if off_the_wind > 0.0 { :port } else { :starboard }
}

fn next_order(track: Track, aim: Waypoint) -> Order {
  boat = track.boat
  course = track.course
  holding = best_choice(boat, aim, course)
  if is_time_to_turn(track, holding, aim) { return :turn }

  held = holding else return :anchor(seconds_per_move)
  other = best_choice(Boat { ..boat, tack: boat.tack.other() }, aim, course) else return held.order
  if loses_ground(held) and loses_ground(other) { return :anchor(seconds_per_move) }

  // If the aim is far over on the other tack but it's too soon to turn, it stands on as it was.
  // Steering for the aim would only zigzag.
  is_on_wrong_tack = loses_ground(held) or (held.error > 60.0 and other.error < fetching_error)
  if is_on_wrong_tack and track.moves.last()?.order is some(:sail(angle, _)) {
    steady = boat.sail_to_gate(angle, seconds_per_move, course, boat.weather(course))
    if steady is some((order, next)) and not undoes_a_rounding(boat, next, aim) { return order }
  }

  held.order
}

fn loses_ground(choice: Choice) -> Bool { choice.error >= 90.0 and not choice.is_pinned }

// A boat drifts as it turns, so one that turns too eagerly can lose all that it gained, and go on
// doing so forever. So each reason to turn is judged from where the turn would end.
fn is_time_to_turn(track: Track, holding: Choice?, aim: Waypoint) -> Bool {
  boat = track.boat
  course = track.course
  turned = boat.after(:turn, course, boat.weather(course)) else return false
  other = best_choice(turned, aim, course) else return false
  held = holding else return true
  if held.error < tolerable_error { return false }

  // It doesn't make the same turn twice, since that would mean that it's going in circles.
  turns = track.turns()
  if turns.any(turn => is_much_the_same(turn.from, boat)) { return false }

  seconds_on_tack = boat.second - (turns.last()?.to.second else 0)

  if held.is_pinned and held.error >= 90.0 and other.error < held.error {
    return seconds_on_tack > 0
  }

  is_settled = seconds_on_tack >= 60 + 4 * course.turn_seconds
  if is_settled and loses_ground(held) and other.error < 90.0 { return true }

  // On a long beat, a settled boat turns once the aim is some 20 degrees to the other side of the
  // wind, which keeps it near the straight line.
  is_better = other.error < fetching_error or (is_settled and other.error < held.error / 3.0)
  is_better and Waypoint.of(turned).can_see(aim, course)
}

fn is_much_the_same(a: Boat, b: Boat) -> Bool {
  a.tack == b.tack and a.progress == b.progress and a.at.distance_to(b.at) < nearby
}

// Returns the order on this tack whose path over the ground points most nearly at the aim.
fn best_choice(boat: Boat, aim: Waypoint, course: Course) -> Choice? {
  weather = boat.weather(course)
  wanted = bearing_of(boat.at.vector_to(aim.at))
  var options = List<(F64, Angle, MoveSeconds)>()
  for angle in course.polar.close_hauled(weather.wind_speed)..=180 {
    to = boat.sailed(angle, seconds_per_move, course, weather)
    if to == boat.at { continue }

    // It looks again once it has gone as far as the aim, since there may be no room beyond.
    share = boat.at.distance_to(aim.at) / boat.at.distance_to(to)
    seconds = (share * F64(seconds_per_move)).ceil().to_int_clamped(1, seconds_per_move)
    options.push((turn_between(wanted, bearing_of(boat.at.vector_to(to))).abs(), angle, seconds))
  }

  options.sort_by(((error, _, _)) => error)
  var last_resort: Choice? = none
  for rank, (error, angle, seconds) in options {
    (order, next) = boat.sail_to_gate(angle, seconds, course, weather) else continue
    choice = Choice { order, error, is_pinned: rank > 0 }
    if not undoes_a_rounding(boat, next, aim) { return choice }
    if last_resort is none { last_resort = choice }
  }

  last_resort
}

// It doesn't count if the way itself leads back past the buoy.
fn undoes_a_rounding(boat: Boat, next: Boat, aim: Waypoint) -> Bool {
  next.progress.passed < min(boat.progress.passed, aim.progress.passed)
}
