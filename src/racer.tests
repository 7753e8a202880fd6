import ./boat { Order }
import ./direct
import ./samples { Harbor, Sample }

fn expect_one_pass_for_each_turn(harbor: Harbor) {
  course = Harbor { ..harbor, wind_shift: 0 }.sample().course()
  track = direct.race(course)
  wind_from = track.boat.weather(course).wind_from

  // Headings aren't wrapped, so each half circle from the wind is one tack or the other. Dead
  // downwind is on the line between two, and there only the boom tells.
  halves = poses_of(track).map(pose => {
    nudge = if pose.boom < 0.0 { -0.01 } else { 0.01 }
    (pose.second, ((pose.heading + nudge - wind_from) / 180.0).floor())
  })

  var passes = 0
  for i in 1..halves.size {
    ((start, before), (end, after)) = (halves[i - 1], halves[i])
    turns =
      track.turns().count(turn => start <= F64(turn.from.second) and F64(turn.to.second) <= end)

    // A turn that takes no time isn't part of the moves that end and begin at its second.
    if track.moves.any(
      move => move.order is :sail(_, _)
        and (F64(move.from.second), F64(move.to.second)) == (start, end)
    ) {
      expect after == before
      continue
    }

    expect (after - before).abs() == F64(turns)
    passes += turns
  }

  expect passes == track.turns().size
}

test "the drawn boat passes through the wind once in each turn, and never otherwise" (
  harbor: Harbor,
) {
  set_time_limit(120s)
  expect_one_pass_for_each_turn(harbor)
}

test "it does so when turns take no time" {
  expect_one_pass_for_each_turn(samples.harbor([(0, :port), (0, :port)], [0, 0, 0], (0, 0), 0, 0))
}

test "a boat that never moves, or only turns, still has a pose" {
  course = Sample {}.course()
  var track = Track(course, :port)
  expect poses_of(track).size == 1
  expect track.follow(:turn)
  expect poses_of(track).map(pose => pose.heading.round().floor_mod(360.0)) == [45.0, 315.0]
}

test "two turns in a row are both drawn" {
  course = Sample {}.course()
  var track = Track(course, :port)
  for order in [Order.sail(45, 10), :turn, :turn, :sail(45, 10)] { expect track.follow(order) }
  expect poses_of(track).map(pose => pose.heading.round().floor_mod(360.0))
    == [45.0, 45.0, 315.0, 45.0, 45.0]
}

test "a boat under sail isn't drawn swinging through the wind, however short its turn" {
  course = Sample { turn_seconds: each(0, 1, 20) }.course()
  var track = Track(course, :port)
  for order in [Order.sail(45, 10), :turn, :sail(45, 10)] { expect track.follow(order) }
  [_, before, after, _] = poses_of(track) else panic("not four poses")
  expect before.second == 10.0 and after.second == 10.0 + F64(course.turn_seconds)
}

test "a boat under sail shows each heading for the whole of its move" {
  course = Sample {}.course()
  var track = Track(course, :port)
  for order in [Order.sail(45, 10), :sail(90, 5)] { expect track.follow(order) }
  expect poses_of(track).map(pose => (pose.second, pose.heading.round().floor_mod(360.0)))
    == [(0.0, 45.0), (10.0, 45.0), (10.0, 90.0), (15.0, 90.0)]
}

test "a late boat's boom shakes until it sets off, and stays on one side" {
  course = Sample {}.course()
  var track = Track(course, :starboard)
  for order in [Order.drift(10), :drift(10), :sail(45, 10)] { expect track.follow(order) }
  expect poses_of(track).map(pose => (pose.second, pose.boom.round()))
    == [(2.5, 24.0), (7.5, 6.0), (12.5, 24.0), (17.5, 6.0), (20.0, 24.0), (30.0, 24.0)]
}
