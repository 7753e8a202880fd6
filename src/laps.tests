// The referee's count of how far a string goes around a buoy. It adds up angles, so no rock can
// hold the string or hide any of it, and it finds the shortest way by water for itself.
import ./course { Course }
import ./geometry { Point, bearing_of, toward, turn_between }
import ./referee { is_all_water, sign_of }
import ./rounding { Buoy }
import ./samples { rectangle, wide_loop }

// Whether a string from mark to mark goes as far around the buoy as the shortest way that rounds it
// does.
pub fn goes_around(string: [Point], buoy: Buoy, course: Course) -> Bool {
  ways_out = shortest_ways(string[string.size - 1], buoy.at, course)
  shortest_ways(string[0], buoy.at, course).any(way_in => {
    ways_out.any(way_out => goes_as_far(string, way_in, way_out, buoy, course))
  })
}

fn goes_as_far(string: [Point], way_in: Way, way_out: Way, buoy: Buoy, course: Course) -> Bool {
  (coming, going, sign) = (way_in.places, way_out.places.reversed(), sign_of(buoy.side))
  previous = coming[coming.size - 1]

  // At the buoy, the way goes half a circle or more around it. A shore that it grazes can take a
  // hair off that.
  degrees = (sign * swept(buoy.at, [previous, going[0]]) - 179.9).floor_mod(360.0) + 179.9
  behind = bearing_of(buoy.at.vector_to(previous)) - sign * degrees / 2.0
  extra = sign * (swept(buoy.at, string) - swept(buoy.at, coming) - swept(buoy.at, going)) - degrees

  // The one excuse is that it went the other side of land that the way touches, and that reaches
  // behind the buoy.
  extra > -180.0 or (way_in.touched + way_out.touched).any(index => {
    corners = course.land[index]
    excused = sign * (swept(corners[0], string) - swept(corners[0], coming + [buoy.at] + going))
    extra > excused - 180.0 and reaches(corners, buoy.at, behind)
  })
}

// Whether any of this land is within 45 degrees of the bearing.
fn reaches(corners: [Point], from: Point, bearing: F64) -> Bool {
  offsets = corners.map(corner => turn_between(bearing, bearing_of(from.vector_to(corner))))
  for i, offset in offsets {
    next = offsets[(i + 1) % offsets.size]
    if offset.abs() < 45.0 or (offset * next < 0.0 and (offset - next).abs() < 180.0) {
      return true
    }
  }

  false
}

// Returns how many degrees counterclockwise a string through these places goes around the center.
fn swept(center: Point, places: [Point]) -> F64 {
  bearings = places.map(place => bearing_of(center.vector_to(place)))
  List.filled_by(places.size - 1, i => turn_between(bearings[i + 1], bearings[i])).sum()
}

// `touched` has the index of the land at each place but the first.
data Way { places: List<Point>, touched: List<Int> = [], length: F64 = 0.0 }

fn Way.end(self) -> Point { @places[@places.size - 1] }

fn Way.length_to(self, place: Point) -> F64 { @length + @end().distance_to(place) }

fn Way.sees(self, place: Point, course: Course) -> Bool {
  is_all_water(@end(), @end().vector_to(place), course)
}

// Returns each way from the mark that ties for shortest. They stop short of the buoy.
fn shortest_ways(mark: Point, buoy: Point, course: Course) -> List<Way> {
  straight = Way { places: [mark] }
  if straight.sees(buoy, course) { return [straight] }

  var stops = stops_around(course), reached = Map.of_pairs([(mark, straight)]), found = List<Way>()
  while reached.values().min_by(way => way.length) is some(way) {
    _ = reached.swap_remove(way.end())
    _ = stops.swap_remove(way.end())
    if way.sees(buoy, course) { found.push(way) }
    for stop, land in stops {
      length = way.length_to(stop)
      if length < (reached.get(stop)?.length else F64.infinity()) and way.sees(stop, course) {
        reached[stop] = Way { places: way.places + [stop], touched: way.touched + [land], length }
      }
    }
  }

  shortest = found.map(way => way.length_to(buoy)).min() else return [straight]
  found.filter(way => way.length_to(buoy) < shortest + 10.0)
}

// A way turns 3 cm off the tip of a corner. Returns those places, with the index of their land.
fn stops_around(course: Course) -> Map<Point, Int> {
  var stops = Map<Point, Int>()
  for land, corners in course.land {
    for i, corner in corners {
      (before, after) = (corners[(i - 1).floor_mod(corners.size)], corners[(i + 1) % corners.size])
      tip = before.vector_to(corner).normalize_or_zero()
        + after.vector_to(corner).normalize_or_zero()
      stop = corner.moved(toward(bearing_of(tip)).scale(3.0))
      if course.chart.has(stop) { stops[stop] = land }
    }
  }

  stops
}

// Goes from the start of a wide loop through these places. It then comes south between the buoy and
// the land that's west of it, and leaves the buoy to port on its way to the finish.
fn string_through(meters: [(Int, Int)]) -> List<Point> {
  ([(300, 100)] + meters + [(220, 600), (220, 400), (400, 400), (370, 900)]).map(((x, y)) => Point {
    x: x * 100,
    y: y * 100,
  })
}

test "a string that circles a rock hasn't gone around the buoy, whatever lies across the leg" {
  (west, east) = each((500, 510), (-10, 320), (250, 320))
  course =
    wide_loop(:port, [rectangle(198, 498, 202, 502), rectangle(west, 250, east, 260)]).course()
  around_the_buoy = string_through([(400, 200), (400, 600)])
  around_the_rock = string_through([(400, 200), (400, 300), (150, 400), (150, 600)])
  expect goes_around(around_the_buoy, course.buoys[0], course)
  expect not goes_around(around_the_rock, course.buoys[0], course)
}

test "going the other side of an island is only an excuse if the island reaches behind the buoy" {
  (island, is_excused) = each(
    (rectangle(150, 250, 320, 260), false),
    ("[[150, 250], [320, 250], [320, 260], [160, 260], [160, 550], [150, 550]]", true),
  )

  course = wide_loop(:port, [island]).course()
  string = string_through([(100, 200), (100, 600)])
  expect goes_around(string, course.buoys[0], course) == is_excused
}
