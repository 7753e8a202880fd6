import ./geometry { Coordinate }
import ./rounding { Side }

fn point(x: Coordinate, y: Coordinate) -> Point { Point { x, y } }

fn buoy_at(place: Point, side: Side) -> Buoy { Buoy { name: "A", at: place, side } }

// `gate` panics if its own check fails, so these only have to call it.
test "a gate passes its check for every course on a small grid, however it bends or doubles back" {
  places = List.filled_by(49, i => point(i % 7 - 3, i / 7 - 3))
  buoy = buoy_at(point(0, 0), each(Side.all))
  for previous in places {
    for next in places { expect buoy.gate(previous, next).line.side_of(buoy.at) == 0 }
  }
}

type OnFile = Int where -largest_chart <= it <= largest_chart

test "a gate passes its check wherever a file puts the marks" (
  places: [(OnFile, OnFile); 3],
  side: Side,
) {
  [previous, at, next] = places.map(((x, y)) => point(x, y)) else panic("not three places")
  expect buoy_at(at, side).gate(previous, next).line.side_of(at) == 0
}

test "the check refuses a gate that's short, or that a boat could cross without rounding" {
  // The course comes from the south, and turns west.
  (previous, buoy, next) = (point(0, -900), buoy_at(point(0, 0), :port), point(-900, 0))
  far = 200_000_000
  expect is_well_placed(point(far, far), previous, buoy, next)
  expect not is_well_placed(point(largest_chart, largest_chart), previous, buoy, next)
  expect not is_well_placed(point(-far, -far), previous, buoy, next)

  // To leave that buoy to starboard takes a loop.
  expect not is_well_placed(point(-far, -far), previous, Buoy { ..buoy, side: :starboard }, next)
  expect is_well_placed(point(far, far), previous, Buoy { ..buoy, side: :starboard }, next)
}
