// The boat that simply heads for the next buoy. It allows for the current that it's in, goes around
// land and beats when it has to, but it never looks for better wind or water. A plan's boat
// steers in the same way, but heads for each leg's points first, and may start late.
import ./boat { Boat, MoveSeconds, Order, Tack, Weather, seconds_per_move }
import ./course { Course }
import ./geometry { Segment, bearing_of, turn_between }
import ./maneuver { Rounding }
import ./plan { Lateness, PlanPoint }
import ./polar { Angle }
import ./rounding { Which }
import ./track { Track }
import ./voyage { Voyage }
import ./waterway { Goal, Waypoint }

const nearby = 2_000.0  // Centimeters.

// In degrees. A boat that misses its aim by less than the first has no reason to turn, and one that
// misses by less than the second will get there without another.
const tolerable_error = 10.0
const fetching_error = 2.0

// In seconds. A rounding is a fumble if it takes longer than the first and two turns, and longer
// than it need by more than the second.
const patience = 90
const tolerable_loss = 30

// An order, and by how many degrees it misses the aim. A boat is pinned when something is in the
// way of an order that would miss by less.
data Choice { order: Order, error: F64, is_pinned: Bool }

// The part of a voyage since the boat last reached a point.
data Stage {
  points_left: Size,
  // How many turns and wrong roundings came before it.
  old_turns: Size,
  led_astray: Size,
  // The farthest gate that the boat has been due to cross.
  gate: Size,
  way: List<Waypoint> = [],
}

fn Stage.new(voyage: Voyage) -> Stage {
  Stage {
    points_left: voyage.points_left().size,
    old_turns: voyage.track.turns().size,
    led_astray: voyage.track.boat.progress.to_unwind(),
    gate: voyage.track.boat.progress.passed,
  }
}

// Returns where to steer for, or none if there's no way on.
fn Stage.next_aim(edit self, voyage: Voyage) -> Waypoint? {
  course = voyage.track.course
  here = Waypoint.of(voyage.track.boat)
  if here.progress.passed > @gate or farthest_in_sight(@way, here, course) is none {
    @gate = max(@gate, here.progress.passed)
    @way = try waterway.find(course, here, @goal(voyage), progress => {
      progress.passed >= voyage.buoys_to_keep and progress.is_worth_exploring(@led_astray)
    })
  }

  // It never aims at an earlier waypoint again, which could lead it back around a buoy.
  behind = farthest_in_sight(@way, here, course) else panic("a new way starts in sight")
  @way.remove_range(0, behind)
  @way[0]
}

fn Stage.goal(self, voyage: Voyage) -> Goal {
  point = voyage.points_left().first() else return :gate(@gate)
  if point.buoys_before <= @gate { :point(point) } else { :gate(@gate) }
}

pub fn race(course: Course) -> Track { sail(course, []).track }

// Sails until the boat finishes, runs out of time or sees no way on.
pub fn sail(course: Course, points: [PlanPoint], late_seconds: Lateness = 0) -> Voyage {
  claim result.points == points and result.late_seconds == late_seconds

  var voyage = stall(course, points, :starboard, late_seconds), stage = Stage(voyage)

  // A boat drifts alike on either tack, so it can lie on the one that it will set off on.
  if not voyage.track.boat.has_finished(course) and stage.next_aim(voyage) is some(aim) {
    voyage = stall(course, points, starting_tack(voyage, aim), late_seconds)
  }

  loop {
    if Rounding.ahead_of(voyage) is some(rounding) { go_around(rounding, edit voyage, edit stage) }
    if not steer(edit voyage, edit stage) { return voyage }
  }
}

// Makes one move. Returns false if the boat has finished, is out of time or sees no way on.
fn steer(edit voyage: Voyage, edit stage: Stage) -> Bool {
  if voyage.track.boat.has_finished(voyage.track.course) { return false }
  if voyage.points_left().size != stage.points_left { stage = Stage(voyage) }
  aim = stage.next_aim(voyage) else return false
  voyage.follow(next_order(voyage, aim, stage.old_turns))
}

// In a tide, a boat that only heads for its aim can be swept back past the buoy again and again. If
// that makes it much slower than it need be, it takes a way that's worked out from where it
// arrived.
fn go_around(rounding: Rounding, edit voyage: Voyage, edit stage: Stage) {
  arrival = copy voyage
  deadline = arrival.track.boat.second + patience + 2 * arrival.track.course.turn_seconds
  if steers_around(rounding, deadline, edit voyage, edit stage) { return }
  better = rounding.worked_out(arrival) else return
  if steers_around(rounding, better.end + tolerable_loss, edit voyage, edit stage) { return }
  voyage = arrival
  for order in better.orders {
    if not voyage.follow(order) { panic("a maneuver has a move that can't be sailed") }
  }

  stage = Stage(voyage)
}

fn steers_around(
  rounding: Rounding,
  deadline: Int,
  edit voyage: Voyage,
  edit stage: Stage,
) -> Bool {
  while not rounding.is_over(voyage) {
    if voyage.track.boat.second >= deadline or not steer(edit voyage, edit stage) { return false }
  }

  true
}

// Returns the voyage once its late seconds are up, or its race is over.
fn stall(course: Course, points: [PlanPoint], tack: Tack, late_seconds: Lateness) -> Voyage {
  var voyage = Voyage(course, points, tack, late_seconds)
  end = min(late_seconds, course.time_limit_seconds)
  while MoveSeconds.of(min(end - voyage.track.boat.second, seconds_per_move)) is some(seconds) {
    if not voyage.follow(drift_on(voyage, seconds)) { break }
  }

  voyage
}

// Drifts for up to `seconds`, but stops at the first whole second after a gate or a point, and at
// the last one before anything that's in the way. If it can't drift at all, it holds its place.
fn drift_on(voyage: Voyage, seconds: MoveSeconds) -> Order {
  boat = voyage.track.boat
  course = voyage.track.course
  weather = boat.weather(course)
  var order = Order.anchor(seconds)
  for elapsed in 1..=seconds {
    next = boat.after(:drift(elapsed), course, weather) else break
    if not voyage.allows(boat, next) { break }
    order = :drift(elapsed)
    if next.progress != boat.progress or voyage.reaches_a_point(boat, next) { break }
  }

  order
}

fn farthest_in_sight(way: [Waypoint], here: Waypoint, course: Course) -> Int? {
  way.find_last_where(ahead => ahead != here and here.can_see(ahead, course))
}

fn starting_tack(voyage: Voyage, aim: Waypoint) -> Tack {
  boat = voyage.track.boat
  course = voyage.track.course
  wind_from = boat.weather(course).wind_from
  off_the_wind = turn_between(wind_from, bearing_of(boat.at.vector_to(aim.at)))
  tack: Tack = if off_the_wind > 0.0 { :port } else { :starboard }

  // Getting under way costs a late boat nothing, even if the current or a shore calls for the other
  // tack.
  needs_the_other = voyage.late_seconds > 0
    and turns_at_once(voyage, tack, aim)
    and not turns_at_once(voyage, tack.other(), aim)
  if needs_the_other { tack.other() } else { tack }
}

fn turns_at_once(voyage: Voyage, tack: Tack, aim: Waypoint) -> Bool {
  next_order(stall(voyage.track.course, voyage.points, tack, voyage.late_seconds), aim, 0) is :turn
}

fn next_order(voyage: Voyage, aim: Waypoint, old_turns: Size) -> Order {
  track = voyage.track
  boat = track.boat
  course = track.course
  holding = best_choice(boat, aim, voyage)
  if is_time_to_turn(voyage, holding, aim, old_turns) { return :turn }

  held = holding else return :anchor(seconds_per_move)
  other = best_choice(Boat { ..boat, tack: boat.tack.other() }, aim, voyage) else return held.order
  if loses_ground(held) and loses_ground(other) { return :anchor(seconds_per_move) }

  // If the aim is far over on the other tack but it's too soon to turn, it stands on as it was.
  // Steering for the aim would only zigzag.
  is_on_wrong_tack = loses_ground(held) or (held.error > 60.0 and other.error < fetching_error)
  if is_on_wrong_tack and track.moves.last()?.order is some(:sail(angle, _)) {
    steady = sail_on(boat, angle, seconds_per_move, voyage, boat.weather(course))
    if steady is some((order, next)) and not is_a_setback(boat, next, aim, voyage) { return order }
  }

  held.order
}

fn loses_ground(choice: Choice) -> Bool { choice.error >= 90.0 and not choice.is_pinned }

// A boat drifts as it turns, so one that turns too eagerly can lose all that it gained, and go on
// doing so forever. So each reason to turn is judged from where the turn would end.
fn is_time_to_turn(voyage: Voyage, holding: Choice?, aim: Waypoint, old_turns: Size) -> Bool {
  boat = voyage.track.boat
  course = voyage.track.course

  // Where its plan forbids the drift, it only turns if it's trapped.
  may_drift = voyage.may_drift()
  if not may_drift and holding is not none { return false }
  turned = boat.after(:turn, course, boat.weather(course), may_drift) else return false

  // In a flat calm, the only reason to turn is a wind that's about to blow.
  if boat.weather(course).is_calm() and turned.weather(course).is_calm() { return false }
  other = best_choice(turned, aim, voyage) else return false
  held = holding else return true
  if held.error < tolerable_error { return false }

  // It doesn't make the same turn twice, since that would mean that it's going in circles. But
  // a plan may come back the same way for another point.
  turns = voyage.track.turns()
  if turns[old_turns..].any(turn => is_much_the_same(turn.from, boat)) { return false }

  seconds_on_tack = boat.second - (turns.last()?.to.second else voyage.late_seconds)

  if held.is_pinned and held.error >= 90.0 and other.error < held.error {
    return seconds_on_tack > 0
  }

  is_settled = seconds_on_tack >= 60 + 4 * course.turn_seconds
  if is_settled and loses_ground(held) and other.error < 90.0 { return true }

  // On a long beat, a settled boat turns once the aim is some 20 degrees to the other side of the
  // wind, which keeps it near the straight line.
  is_better = other.error < fetching_error or (is_settled and other.error < held.error / 3.0)
  is_better and Waypoint.of(turned).can_see(aim, course)
}

fn is_much_the_same(a: Boat, b: Boat) -> Bool {
  a.tack == b.tack and a.progress == b.progress and a.at.distance_to(b.at) < nearby
}

// Returns the order on this tack whose path over the ground points most nearly at the aim.
fn best_choice(boat: Boat, aim: Waypoint, voyage: Voyage) -> Choice? {
  course = voyage.track.course
  weather = boat.weather(course)
  wanted = bearing_of(boat.at.vector_to(aim.at))
  var options = List<(F64, Angle, MoveSeconds)>()
  for angle in course.polar.close_hauled(weather.wind_speed)..=180 {
    to = boat.sailed(angle, seconds_per_move, course, weather)
    if to == boat.at { continue }

    // It looks again once it has gone as far as the aim, since there may be no room beyond.
    share = boat.at.distance_to(aim.at) / boat.at.distance_to(to)
    seconds = (share * F64(seconds_per_move)).ceil().to_int_clamped(1, seconds_per_move)
    options.push((turn_between(wanted, bearing_of(boat.at.vector_to(to))).abs(), angle, seconds))
  }

  options.sort_by(((error, _, _)) => error)
  var last_resort: Choice? = none
  for rank, (error, angle, seconds) in options {
    (order, next) = sail_on(boat, angle, seconds, voyage, weather) else continue
    choice = Choice { order, error, is_pinned: rank > 0 }
    if not is_a_setback(boat, next, aim, voyage) { return choice }
    if last_resort is none { last_resort = choice }
  }

  last_resort
}

// Sails for `seconds`, but stops at a gate or at the first whole second after it reaches a point.
// It's none if the boat can't, or its plan forbids it.
pub fn sail_on(
  boat: Boat,
  angle: Angle,
  seconds: MoveSeconds,
  voyage: Voyage,
  weather: Weather,
) -> (Order, Boat)? {
  course = voyage.track.course
  var until = seconds
  if not voyage.points_left().is_empty() {
    for shorter in 1..seconds {
      sooner = boat.reckoned_to_gate(angle, shorter, course, weather) else continue
      if voyage.reaches_a_point(boat, sooner) {
        until = shorter
        break
      }
    }
  }

  (order, next) = try boat.sail_to_gate(angle, until, course, weather)
  if voyage.allows(boat, next) { (order, next) } else { none }
}

fn is_a_setback(boat: Boat, next: Boat, aim: Waypoint, voyage: Voyage) -> Bool {
  undoes_a_rounding(boat, next, aim) or strays_from_its_point(boat, next, aim, voyage)
}

// A point can lie behind the last buoy's gate. A boat that strays across that gate again can't come
// back without undoing the rounding, so it would have to circle the buoy once more.
fn strays_from_its_point(boat: Boat, next: Boat, aim: Waypoint, voyage: Voyage) -> Bool {
  point = voyage.points_left().first() else return false
  gateway = voyage.track.course.gates.get(boat.progress.passed - 1) else return false
  point.buoys_before <= boat.progress.passed and Which.all.any(which => {
    gate = gateway.gate(which)
    gate.crossing(Segment { from: boat.at, to: next.at }) is :right_way
      and gate.crossing(Segment { from: boat.at, to: aim.at }) is not :right_way
  })
}

// It doesn't count if the way itself leads back past the buoy.
fn undoes_a_rounding(boat: Boat, next: Boat, aim: Waypoint) -> Bool {
  next.progress.passed < min(boat.progress.passed, aim.progress.passed)
}
