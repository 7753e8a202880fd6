import ./samples { Sample, steady_current, steady_wind }

// Returns how far east and north an order takes a boat from the start, in meters, and its seconds.
fn outcome(sample: Sample, tack: Tack, order: Order) -> (Int, Int, Int)? {
  course = sample.course()
  boat = Boat.at_start(course, tack)
  next = try boat.after(order, course, boat.weather(course))
  ((next.at.x - boat.at.x) / 100, (next.at.y - boat.at.y) / 100, next.second)
}

test "six knots is 185 m a minute, to the east with a north wind on the port side" {
  expect outcome(Sample {}, :port, :sail(90, 60)) == (185, 0, 60)
  expect outcome(Sample {}, :starboard, :sail(90, 60)) == (-185, 0, 60)
  expect outcome(Sample {}, :port, :sail(45, 60)) == (109, 109, 60)
  expect outcome(Sample { wind: steady_wind(90, 10) }, :port, :sail(180, 60)) == (-185, 0, 60)
}

test "the current carries a boat that's sailing, stalled or turning, but not one at anchor" {
  sample = Sample { current: steady_current(90, 2) }
  expect outcome(sample, :port, :sail(90, 60)) == (246, 0, 60)
  expect outcome(sample, :port, :sail(each(0, 44), 60)) == (61, 0, 60)
  expect outcome(sample, :port, :turn) == (20, 0, 20)
  expect outcome(sample, :port, :anchor(60)) == (0, 0, 60)
}

test "a boat can't jump a thin wall, drift onto it in a turn, or go past the time limit" {
  wall = "[[[1010, 0], [1010.01, 0], [1010.01, 900], [1010, 900]]]"
  expect outcome(Sample { land: wall }, :port, :sail(90, 60)) is none
  expect outcome(Sample { land: wall, current: steady_current(90, 2) }, :port, :turn) == (0, 0, 20)
  expect outcome(Sample { time_limit_minutes: 1, turn_seconds: 61 }, :port, :turn) is none
}

test "a boat stops in the second that it finishes" {
  course = Sample { finish: "[[1100, 0], [1100, 400]]" }.course()
  boat = Boat.at_start(course, :port)
  (order, finished) = boat.sail_to_gate(90, 60, course, boat.weather(course)) else panic("blocked")
  expect order == :sail(90, 33) and finished.has_finished(course)
  expect finished.after(:anchor(1), course, finished.weather(course)) is none
}
