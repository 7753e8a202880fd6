// How a boat moves. Each move of both racers goes through `Boat.after`.
import vectors { Vec2 }
import ./course { Course }
import ./geometry { Point, Segment, Vector, bearing_of, is_offset, offsets_add, toward }
import ./headway { first_foul, flat_calm, is_fair_headway }
import ./polar { Angle, Polar }
import ./room { gives_room }
import ./rounding { Progress, is_earned }

// One knot, in centimeters a second.
pub const knot = 185_200.0 / 3600.0

// The side of the boat that the wind is on. It takes a turn through the wind to change it.
pub table Tack | sign: F64 {
  port         | 1.0
  starboard    | -1.0
}

pub fn Tack.other(self) -> Tack {
  if self is :port { :starboard } else { :port }
}

// A move keeps the speed and the drift that it began with. So it has to be short, and as short for
// one boat as for the other, or a boat could carry a good wind through a calm or a foul tide.
pub const seconds_per_move = 10
pub type MoveSeconds = Int where 1 <= it <= seconds_per_move

// A boat can reckon ahead, or lie at anchor, for up to a minute at a time.
pub type Seconds = Int where 1 <= it <= 60

// The angle is to the wind where the move begins. The boat then holds that heading. A boat that
// drifts has its sails flapping, so it has no heading to hold.
pub type Order = turn | sail(Angle, MoveSeconds) | anchor(Seconds) | drift(MoveSeconds)

pub data Boat { at: Point, second: Size, tack: Tack, progress: Progress }

// The wind's speed and the current are in knots.
pub data Weather { wind_from: F64, wind_speed: F64, current: Vector }

pub fn Weather.is_calm(self) -> Bool { @wind_speed < flat_calm }

pub fn Weather.heading(self, tack: Tack, angle: Angle) -> F64 {
  @wind_from + tack.sign * F64(angle)
}

pub fn Boat.at_start(course: Course, tack: Tack) -> Boat {
  Boat { at: course.start, second: 0, tack, progress: Progress {} }
}

pub fn Boat.has_finished(self, course: Course) -> Bool { @progress.passed >= course.gates.size }

pub fn Boat.weather(self, course: Course) -> Weather {
  wind = course.wind.velocity(@at, @second)
  Weather {
    wind_from: bearing_of(Vec2.zero() - wind),
    wind_speed: wind.length(),
    current: course.current.velocity(@at, @second),
  }
}

// Returns where the current alone would take the boat.
pub fn Boat.drifted(self, seconds: Int, weather: Weather) -> Point {
  claim only_drifts(Segment { from: @at, to: result }, seconds, weather)

  @at.moved(weather.current.scale(knot * F64(seconds)))
}

// A turning boat drifts, unless that would put it ashore. Then it holds its place, since otherwise
// a current could trap it there on the wrong tack.
fn Boat.turned(self, course: Course, weather: Weather, may_drift: Bool) -> Point {
  adrift = @drifted(course.turn_seconds, weather)
  if may_drift and course.is_clear(Segment { from: @at, to: adrift }) { adrift } else { @at }
}

// Returns where sailing would take the boat, if nothing were in the way.
pub fn Boat.sailed(
  self,
  angle: Angle,
  seconds: Seconds,
  course: Course,
  weather: Weather,
) -> Point {
  claim keeps_to_the_table(
    Segment { from: @at, to: result },
    @tack,
    angle,
    seconds,
    course.polar,
    weather,
  )

  adrift = @drifted(seconds, weather)
  speed = course.polar.speed(angle, weather.wind_speed)
  if speed == 0.0 { return adrift }
  way = toward(weather.heading(@tack, angle)).scale(speed * knot * F64(seconds))
  proof offsets_add(@at, adrift, adrift.moved(way), weather.current.scale(knot * F64(seconds)), way)
  adrift.moved(way)
}

// Returns the boat once it has carried out the order, or none if it can't. `weather` is the boat's
// own, which the caller passes so that it can try many orders for one lookup. Without
// `may_drift`, a turning boat holds its place.
pub fn Boat.after(
  self,
  order: Order,
  course: Course,
  weather: Weather,
  may_drift: Bool = true,
) -> Boat? {
  claim if result is some(next) { is_fair(self, order, next, course, weather) }

  next = try match order {
    :turn =>
      @moved_to(@turned(course, weather, may_drift), course.turn_seconds, @tack.other(), course)
    :sail(angle, seconds) => @reckoned(angle, seconds, course, weather)
    :anchor(seconds) => @moved_to(@at, seconds, @tack, course)
    :drift(seconds) => @moved_to(@drifted(seconds, weather), seconds, @tack, course)
  }

  if order is :sail(_, _) and first_foul(self, next, course, weather) is not none { return none }
  next
}

// Sails by dead reckoning, as if the weather stayed as it is. That's much quicker, but the move may
// not be fair.
fn Boat.reckoned(self, angle: Angle, seconds: Seconds, course: Course, weather: Weather) -> Boat? {
  @moved_to(@sailed(angle, seconds, course, weather), seconds, @tack, course)
}

fn Boat.moved_to(self, to: Point, seconds: Size, tack: Tack, course: Course) -> Boat? {
  if @has_finished(course) { return none }
  path = Segment { from: @at, to }
  if @second + seconds > course.time_limit_seconds or not course.is_clear(path) { return none }
  progress = try @progress.after(path, course.gates)
  Boat { at: to, second: @second + seconds, tack, progress }
}

// The rules of the race, for one move.
pub spec fn is_fair(from: Boat, order: Order, to: Boat, course: Course, weather: Weather) -> Bool {
  path = Segment { from: from.at, to: to.at }
  stays_off_land = every edge in course.shore.edges { not edge.touches(path) }
  stays_on_the_chart = course.chart.low.x <= to.at.x <= course.chart.high.x
    and course.chart.low.y <= to.at.y <= course.chart.high.y
  keeps_off_buoys = every buoy in course.buoys { gives_room(path, buoy.at, course.buoy_room) }
  is_in_time = to.second <= course.time_limit_seconds
  pays_its_way = match order {
    :turn => to.tack != from.tack
      and to.second == from.second + course.turn_seconds
      and (to.at == from.at or only_drifts(path, course.turn_seconds, weather))
    :sail(angle, seconds) => to.tack == from.tack
      and to.second == from.second + seconds
      and (angle > 0 and angle >= course.polar.closest or only_drifts(path, seconds, weather))
      and keeps_to_the_table(path, from.tack, angle, seconds, course.polar, weather)
    :anchor(seconds) =>
      to.tack == from.tack and to.second == from.second + seconds and to.at == from.at
    :drift(seconds) => to.tack == from.tack
      and to.second == from.second + seconds
      and only_drifts(path, seconds, weather)
  }

  passed = from.progress.passed
  earns_its_gates = passed < course.gates.size
    and is_earned(from.progress, path, to.progress, course.gates)
    and (to.progress.passed <= passed
      or to.progress.passed == passed + 1 and course.gates[passed].is_crossed(path, :right_way))

  heeds_the_wind = order is not :sail(_, _) or is_fair_headway(from, to, course)
  has_fresh_weather = order is :turn | :anchor(_) or to.second - from.second <= 10
  stays_off_land
    and stays_on_the_chart
    and keeps_off_buoys
    and is_in_time
    and pays_its_way
    and earns_its_gates
    and heeds_the_wind
    and has_fresh_weather
}

// These two don't call the code that they judge, so that a slip in it can't be in both. The drift
// and the headway are each rounded to a centimeter.
pub spec fn only_drifts(path: Segment, seconds: Int, weather: Weather) -> Bool {
  per_knot = 185_200.0 / 3600.0 * F64(seconds)
  is_offset(path.from, path.to, weather.current.x * per_knot, weather.current.y * per_knot, 0.501)
}

spec fn keeps_to_the_table(
  path: Segment,
  tack: Tack,
  angle: Angle,
  seconds: Seconds,
  polar: Polar,
  weather: Weather,
) -> Bool {
  per_knot = 185_200.0 / 3600.0 * F64(seconds)
  speed = polar.speed(angle, weather.wind_speed)
  distance = speed * (185_200.0 / 3600.0) * F64(seconds)
  side = if tack is :port { 1.0 } else { -1.0 }
  heading = (weather.wind_from + side * F64(angle)).to_radians()
  east = weather.current.x * per_knot + heading.sin() * distance
  north = weather.current.y * per_knot + heading.cos() * distance
  if speed == 0.0 {
    only_drifts(path, seconds, weather)
  } else {
    is_offset(path.from, path.to, east, north, 1.01)
  }
}

// Sails for `seconds`, but stops at a gate, or before a wind shift makes the heading foul. Returns
// the order that it carried out, and the boat after it.
pub fn Boat.sail_to_gate(
  self,
  angle: Angle,
  seconds: MoveSeconds,
  course: Course,
  weather: Weather,
) -> (Order, Boat)? {
  reckoned = try @reckoned_to_gate(angle, seconds, course, weather)
  next = try @stopped_before_foul(angle, reckoned, course, weather)
  (:sail(angle, next.second - @second), next)
}

// Stops at the first whole second past a gate, so that the boat can turn there and its time is
// exact. It doesn't matter if the whole move would go on into a shore or past the time limit.
pub fn Boat.reckoned_to_gate(
  self,
  angle: Angle,
  seconds: Seconds,
  course: Course,
  weather: Weather,
) -> Boat? {
  gateway = try course.gates.get(@progress.passed)
  to = @sailed(angle, seconds, course, weather)
  if gateway.is_crossed(Segment { from: @at, to }, :right_way) {
    for shorter in 1..seconds {
      sooner = @reckoned(angle, shorter, course, weather) else continue
      if sooner.progress.passed > @progress.passed { return sooner }
    }
  }

  @moved_to(to, seconds, @tack, course)
}

// Cuts a reckoned move short until it's fair. It's none if not even a second of it is.
pub fn Boat.stopped_before_foul(
  self,
  angle: Angle,
  reckoned: Boat,
  course: Course,
  weather: Weather,
) -> Boat? {
  var next = reckoned

  // A shorter move is rounded to a slightly different heading, so it has to be judged again.
  while first_foul(self, next, course, weather) is some(foul) {
    next = try @reckoned(angle, try Seconds.of(foul - 1 - @second), course, weather)
  }

  next
}
