import ./course
import ./samples { Sample, steady_current, steady_wind, swinging_wind }

// Returns how far east and north an order takes a boat from the start, in meters, and its seconds.
fn outcome(sample: Sample, tack: Tack, order: Order, times: Int = 1) -> (Int, Int, Int)? {
  course = sample.course()
  boat = Boat.at_start(course, tack)
  var next = boat
  for _ in 0..times { next = try next.after(order, course, next.weather(course)) }
  ((next.at.x - boat.at.x) / 100, (next.at.y - boat.at.y) / 100, next.second)
}

test "six knots is 185 m a minute, to the east with a north wind on the port side" {
  expect outcome(Sample {}, :port, :sail(90, 10), times: 6) == (185, 0, 60)
  expect outcome(Sample {}, :starboard, :sail(90, 10), times: 6) == (-185, 0, 60)
  expect outcome(Sample {}, :port, :sail(45, 10), times: 6) == (109, 109, 60)
  expect outcome(Sample { wind: steady_wind(90, 10) }, :port, :sail(180, 10), times: 6)
    == (-185, 0, 60)
}

test "the current carries a boat that's sailing, stalled or turning, but not one at anchor" {
  sample = Sample { current: steady_current(90, 2) }
  expect outcome(sample, :port, :sail(90, 10), times: 6) == (246, 0, 60)
  expect outcome(sample, :port, :sail(each(0, 44), 10), times: 6) == (61, 0, 60)
  expect outcome(sample, each(Tack.all), :drift(10), times: 6) == (61, 0, 60)
  expect outcome(sample, :port, :turn) == (20, 0, 20)
  expect outcome(sample, :port, :anchor(60)) == (0, 0, 60)
}

test "a boat can't jump a thin wall, drift onto it in a turn, or go past the time limit" {
  wall = "[[[1010, 0], [1010.01, 0], [1010.01, 900], [1010, 900]]]"
  expect outcome(Sample { land: wall }, :port, :sail(90, 10)) is none
  expect outcome(Sample { land: wall, current: steady_current(90, 2) }, :port, :turn) == (0, 0, 20)
  expect outcome(Sample { time_limit_minutes: 1, turn_seconds: 61 }, :port, :turn) is none
}

test "a boat can't drift onto a wall" {
  wall = "[[[1010, 0], [1010.01, 0], [1010.01, 900], [1010, 900]]]"
  sample = Sample { land: wall, current: steady_current(90, 2) }
  expect outcome(sample, :port, :drift(9)) == (9, 0, 9)
  expect outcome(sample, :port, :drift(10)) is none
}

test "a boat stops in the second that it finishes" {
  course = Sample { finish: "[[1020, 0], [1020, 400]]" }.course()
  boat = Boat.at_start(course, :port)
  (order, finished) = boat.sail_to_gate(90, 10, course, boat.weather(course)) else panic("blocked")
  expect order == :sail(90, 7) and finished.has_finished(course)
  expect finished.after(:anchor(1), course, finished.weather(course)) is none
}

// Returns for how much of the first minute a heading on port tack stays fair. A move can't be
// ordered to hold it for a second longer.
fn seconds_held(source: Str, angle: Angle) -> Int {
  harbor = course.parse(source)
  boat = Boat.at_start(harbor, :port)
  weather = boat.weather(harbor)
  reckoned = boat.reckoned(angle, 60, harbor, weather) else panic("blocked")
  next = boat.stopped_before_foul(angle, reckoned, harbor, weather) else return 0
  (order, moved) = boat.sail_to_gate(angle, 10, harbor, weather) else panic("no move")
  expect moved.second == min(next.second, 10) and boat.after(order, harbor, weather) == moved
  if next.second < 10 {
    expect boat.after(:sail(angle, next.second + 1), harbor, weather) is none
  }

  next.second
}

test "a boat holds its heading until it's 2 degrees too close to the wind, or past the stern" {
  // These shift by half a degree each second.
  veering = Sample { start: "[1000, 1000]", wind: swinging_wind(0, 30) }.json()
  backing = Sample { start: "[1000, 1000]", wind: swinging_wind(0, 330) }.json()
  expect [45, 58, 75].map(angle => seconds_held(veering, angle)) == [3, 29, 60]
  expect [180, 167, 150].map(angle => seconds_held(backing, angle)) == [3, 29, 60]
}

test "a boat whose table points within 2 degrees of the wind still never reaches it" {
  veering = Sample { wind: swinging_wind(0, 12) }.json()
  expect seconds_held(veering.replace(`"angle": 45`, `"angle": 1`), 1) == 2
}

test "no angle applies in a flat calm, but the wind that follows it counts" {
  expect seconds_held(Sample { wind: swinging_wind(0, 180) }.json(), 90) == 30

  // A boat that only drifts has no heading to be foul.
  filling =
    `[{"readings": [{"minute": 0, "from": 0, "knots": 0}, {"minute": 1, "from": 90, "knots": 9}]}]`
  expect seconds_held(Sample { wind: filling, current: steady_current(77, 1) }.json(), 90) == 60
}

test "a boat is judged by its way through the current that it's in at each second" {
  // Over the ground it goes northeast, so a current that builds to the south leaves it pinching.
  building = `[{"readings": [{"minute": 0, "toward": 180, "knots": 0}, {"minute": 1, "toward": 180, "knots": 1}]}]`
  expect seconds_held(Sample { current: building }.json(), 45) == 14
}

test "a current doesn't excuse a bow that points too close to the wind" {
  // The way through the water falls off faster than the wind veers.
  building = `[{"readings": [{"minute": 0, "toward": 315, "knots": 0}, {"minute": 1, "toward": 315, "knots": 4}]}]`
  expect seconds_held(Sample { wind: swinging_wind(0, 30), current: building }.json(), 45) == 3
}
