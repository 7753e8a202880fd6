import ./referee { expect_fair }
import ./samples { Sample, Squall, steady_current }

// Holds an angle to the wind for this long, in as many moves as it takes.
fn sail(angle: Int, seconds: Int) -> List<Order> {
  List.filled_by(seconds.ceil_div(10), move => Order.sail(angle, min(seconds - move * 10, 10)))
}

test "a track records turns and roundings, and forgets a rounding that's undone" {
  course = Sample {
    buoys: `[{"name": "A", "at": [1100, 300], "side": "port"}]`,
    finish: "[[10, 500], [10, 0]]",
  }.course()

  var track = Track(course, :port)
  for order in sail(90, 45) + [Order.turn] + sail(45, 60) { expect track.follow(order) }
  expect track.at_gates().size == 0  // It turned inside the buoy.

  track = Track(course, :port)
  for order in sail(90, 60) + sail(45, 60) + [Order.turn] + sail(45, 60) {
    expect track.follow(order)
  }

  expect track.at_gates().map(boat => boat.second) == [170]
  expect track.turns().size == 1 and track.finish_second() is none

  for order in [Order.turn] + sail(135, 60) { expect track.follow(order) }
  expect track.at_gates().size == 0 and track.turns().size == 2
}

test "an order that can't be carried out leaves the track as it was" {
  course = Sample { start: "[1000, 10]" }.course()
  var track = Track(course, :port)
  expect not track.follow(:sail(180, 10))
  expect track.moves.is_empty() and track.boat == Boat.at_start(course, :port)
}

test "whatever its orders and the weather, a track is fair" (squall: Squall, orders: List<Order>) {
  course = squall.sample().course()
  var track = Track(course, :port)
  for order in orders { _ = track.follow(order) }
  expect_fair(track)
}

test "a drift that's rounded by exactly half a centimeter isn't headway" {
  // The current takes it 231.5 cm east.
  course = Sample { current: steady_current(30, 3) }.course()
  var track = Track(course, each(Tack.all))
  expect track.follow(:sail(0, each(3, 9)))
  expect_fair(track)
}
