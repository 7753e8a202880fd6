import vectors { vec2 }

// A station at (x, 0), whose readings are seconds and knots to the east.
fn station(x: Int, readings: [(Int, F64)]) -> Station {
  Station {
    at: Point { x, y: 0 },
    readings: readings.map(((second, knots)) => Reading { second, velocity: vec2(knots, 0.0) }),
  }
}

fn Flow.is_east(self, x: Int, second: Int, knots: F64) -> Bool {
  (@velocity(Point { x, y: 0 }, second) - vec2(knots, 0.0)).length() < 1e-9
}

test "a tide turns through slack water, and holds before and after its readings" {
  tide = Flow { stations: [station(0, [(100, 2.0), (300, -2.0)])] }
  x = each(0, 1_000_000_000)
  expect tide.is_east(x, 0, 2.0) and tide.is_east(x, 150, 1.0)
  expect tide.is_east(x, 200, 0.0) and tide.is_east(x, 999, -2.0)
}

test "each station rules its own place, and halfway between they count the same" {
  wind = Flow { stations: [station(0, [(0, 4.0)]), station(100_000, [(0, 8.0)])] }
  expect wind.is_east(0, 0, 4.0) and wind.is_east(50_000, 0, 6.0) and wind.is_east(100_000, 0, 8.0)
}

expect Flow { stations: [] }.is_east(0, 0, 0.0)
