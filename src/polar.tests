import ./referee { knots_in_table }

fn keelboat() -> Polar {
  Polar(
    [5.0, 15.0],
    [
      Row { angle: 0, knots: [0.0, 0.0] },
      Row { angle: 30, knots: [1.0, 2.0] },
      Row { angle: 45, knots: [3.0, 5.0] },
      Row { angle: 135, knots: [4.0, 8.0] },
    ],
  )
}

test "speeds are interpolated between angles and between winds" {
  expect keelboat().speed(45, 5.0) == 3.0
  expect keelboat().speed(45, 10.0) == 4.0
  expect keelboat().speed(90, 10.0) == 5.0
}

test "speed fades to nothing in a calm, and stays the same past the table's end" {
  expect keelboat().speed(45, 2.5) == 1.5
  expect keelboat().speed(45, 0.0) == 0.0
  expect keelboat().speed(180, 40.0) == 8.0
}

test "a boat has no speed closer to the wind than the first angle that lists some" (wind: Knots) {
  expect keelboat().speed(each(0..30), wind) == 0.0
}

test "a speed is never negative or above the table's best" (angle: Angle, wind: Knots) {
  expect 0.0 <= keelboat().speed(angle, wind) <= 8.0
}

test "every speed is the one that the referee reads off the table" {
  boat = keelboat()
  for angle in 0..=180 {
    for half_knots in 0..40 {
      wind = F64(half_knots) / 2.0
      expect boat.speed(angle, wind).is_near(knots_in_table(boat, angle, wind), 1e-12)
    }
  }
}

expect keelboat().top_speed() == 8.0
expect keelboat().close_hauled(10.0) == 45

test "a table that makes no sense is refused" {
  row = Row { angle: 45, knots: [3.0] }
  expect Polar([], []) fails Problem.winds_out_of_order
  expect Polar([0.0], [row]) fails Problem.winds_out_of_order
  expect Polar([9.0, 9.0], []) fails Problem.winds_out_of_order
  expect Polar([9.0], [row, row]) fails Problem.angles_out_of_order
  expect Polar([5.0, 9.0], [row]) fails Problem.uneven_row
  expect Polar([9.0], [Row { angle: 0, knots: [0.1] }, row]) fails Problem.sails_into_the_wind
  expect Polar([9.0], [Row { angle: 45, knots: [0.0] }]) fails Problem.never_moves
  expect Polar([9.0], []) fails Problem.never_moves
}
