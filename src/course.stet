// Reads the coach's course file, and refuses a course that makes no sense.
import json { Json }
import ./flow { Flow, Reading, Station }
import ./geometry { Bounds, Point, Segment, outline, toward }
import ./land { is_afloat, is_ashore }
import ./landmass { reaches_the_edge }
import ./plan { Lateness, Plan, PlanPoint, most_plans }
import ./polar { Knots, Polar }
import ./room { Room, is_too_near }
import ./rounding { Bend, Buoy, Gateway, Side }
import ./shore { Shore }
import ./taut_string { largest_chart }
import ./waters { Waters }

// A thousand kilometers leaves room in a coordinate for the gates, which reach past the chart.
type Meters = F64 where -1e6 <= it <= 1e6, "must be within a million meters of 0"
type Length = F64 where 1.0 <= it <= 1e6, "must be 1 to a million meters"
type Place = (Meters, Meters)
type Corners = List<Place> where it.size >= 3, "must have at least 3 corners"
type Bearing = F64 where 0.0 <= it <= 360.0, "must be 0 to 360"
type Minute = Int where 0 <= it <= 1_000_000
pub type Penalty = Int where 0 <= it <= 3600

data CourseFile is Json {
  title: Text = "Racing the Wind Shifts",
  width: Length,
  height: Length,
  land: List<Corners> = [],
  start: Place,
  buoys: List<BuoyEntry> = [],
  finish: (Place, Place),
  wind: List<StationEntry<WindEntry>>,
  current: List<StationEntry<CurrentEntry>> = [],
  boat: BoatEntry,
  buoy_room: Length = 15.0,
  time_limit_minutes: Minute = 180,
  plans: List<PlanEntry> = [],
}

data BuoyEntry is Json { name: Text, at: Place, side: Side }
data StationEntry<T> { at: Place?, readings: List<T> }
StationEntry<T: Json> is Json

// As sailors say them, a wind is named for where it's from, and a current for where it's going.
data WindEntry is Json { minute: Minute, from: Bearing, knots: Knots }
data CurrentEntry is Json { minute: Minute, toward: Bearing, knots: Knots }
data BoatEntry is Json { turn_seconds: Penalty, wind_knots: List<Knots>, speeds: List<polar.Row> }

// The late seconds, the leg and the place are checked later, so that a refusal can name the plan.
data PlanEntry is Json { name: Text, late_seconds: F64 = 0.0, points: List<PointEntry> = [] }
data PointEntry is Json { leg: Int, at: (F64, F64), within: Length = 20.0 }

pub data Invalid { message: Text }

pub type Course {
  pub readonly title: Text,
  pub readonly chart: Bounds,
  pub readonly land: List<List<Point>>,
  pub readonly shore: Shore,
  pub readonly start: Point,
  pub readonly buoys: List<Buoy>,
  pub readonly bends: List<Bend>,
  pub readonly finish: Segment,
  pub readonly gates: List<Gateway>,
  pub readonly buoy_room: Room,
  pub readonly wind: Flow,
  pub readonly current: Flow,
  pub readonly polar: Polar,
  pub readonly turn_seconds: Penalty,
  pub readonly time_limit_seconds: Size,
  pub readonly plans: List<Plan>,
}
  claim @shore.edges == @land.flat_map(corners => outline(corners))
  claim @chart.low.x <= @start.x <= @chart.high.x and @chart.low.y <= @start.y <= @chart.high.y
  claim is_afloat(@start, @land)
  claim @gates.size == @buoys.size + 1
  claim rounding.are_bends_of(
    @bends,
    @start,
    @buoys,
    @finish,
    @shore.edges,
    reaches_the_edge(@land, @chart),
  )
  claim rounding.are_gates_of(@gates, @start, @buoys, @bends, @finish, @shore.edges)
  claim @chart.low.x == 0
    and @chart.high.x <= largest_chart
    and @chart.low.y == 0
    and @chart.high.y <= largest_chart

// Whether a boat can go straight along this path, without touching anything or leaving the chart.
pub fn Course.is_clear(self, path: Segment) -> Bool {
  @chart.has(path.to)
    and not @shore.blocks(path)
    and not @buoys.any(buoy => is_too_near(path, buoy.at, @buoy_room))
}

pub fn Course.is_land(self, point: Point) -> Bool { is_ashore(point, @land) }

// Returns the same water with no buoys and no finish. Its one gate has no length, so nobody
// crosses it.
pub fn Course.without_marks(self) -> Course {
  finish = Segment { from: @start, to: @start }
  Course { ..self, buoys: [], bends: [], finish, gates: [Gateway.of_line(finish)], plans: [] }
}

pub fn parse(source: [u8]) -> Course {
  file = json.decode_strict<CourseFile>(source) catch e { fail Invalid { message: "{e}" } }
  if file.wind.is_empty() {
    fail Invalid { message: "wind: there must be at least one station" }
  }

  wind = read_flow("wind", file.wind, it => reading(it.minute, it.from + 180.0, it.knots))
  current = read_flow("current", file.current, it => reading(it.minute, it.toward, it.knots))
  speeds = Polar(file.boat.wind_knots, file.boat.speeds) catch problem {
    fail Invalid { message: "boat: {problem.message}" }
  }

  chart = Bounds { low: Point { x: 0, y: 0 }, high: point_at((file.width, file.height)) }
  land = file.land.map(corners => corners.map(point_at))
  start = point_at(file.start)
  check_afloat("the start", start, chart, land)

  buoys = file.buoys.map(buoy => Buoy { name: buoy.name, at: point_at(buoy.at), side: buoy.side })
  finish = Segment { from: point_at(file.finish.0), to: point_at(file.finish.1) }
  shore = Shore(land.flat_map(corners => outline(corners)))
  waters = Waters(chart, land, shore)
  bends = rounding.bends(start, buoys, finish, waters)
  gates = rounding.gates(start, buoys, bends, finish, waters)
  course = Course {
    title: file.title,
    chart,
    land,
    shore,
    start,
    buoys,
    bends,
    finish,
    gates,
    buoy_room: centimeters(file.buoy_room),
    wind,
    current,
    polar: speeds,
    turn_seconds: file.boat.turn_seconds,
    time_limit_seconds: file.time_limit_minutes * 60,
    plans: read_plans(file.plans, buoys.size + 1, chart, land),
  }

  course.check_marks()
  course
}

fn point_at(place: Place) -> Point {
  Point { x: 0, y: 0 }.moved(geometry.Vector { x: place.0 * 100.0, y: place.1 * 100.0 })
}

fn centimeters(length: Length) -> Room {
  (length * 100.0).round().to_int() else panic("a length is finite")
}

fn reading(minute: Minute, bearing: F64, knots: Knots) -> Reading {
  Reading { second: minute * 60, velocity: toward(bearing).scale(knots) }
}

fn read_flow<T>(name: Str, entries: [StationEntry<T>], read: fn(T) -> Reading) -> Flow {
  var stations = List<Station>()
  for index, entry in entries {
    if entry.at is none and entries.size > 1 {
      fail Invalid { message: "{name}[{index}]: with several stations, each needs an \"at\"" }
    }

    readings = entry.readings.map(read)
    if not flow.are_in_order(readings) {
      fail Invalid {
        message: "{name}[{index}]: there must be readings, and their minutes must rise",
      }
    }

    stations.push(Station { at: point_at(entry.at else (0.0, 0.0)), readings })
  }

  Flow { stations }
}

// A refusal names every plan that's at fault, with the first problem of each.
fn read_plans(entries: [PlanEntry], legs: Int, chart: Bounds, land: [List<Point>]) -> List<Plan> {
  var plans = List<Plan>(), problems = List<Text>()
  for index, entry in entries {
    {
      check_name(entry.name, entries[..index])
      late_seconds = read_lateness(entry)
      points = read_points(entry, legs, chart, land)
      plans.push(Plan { name: entry.name, late_seconds, points })
    } catch e {
      problems.push(e.message)
    }
  }

  if not problems.is_empty() { fail Invalid { message: problems.join("; ") } }
  plans
}

fn check_name(name: Str, earlier: [PlanEntry]) {
  if name.is_empty() {
    fail Invalid { message: "plans[{earlier.size}]: the name is empty" }
  }

  if earlier.size >= most_plans {
    fail Invalid { message: "plan {name}: there can be at most {most_plans} plans" }
  }

  if name == "Routed" or name == "Direct" or earlier.any(entry => entry.name == name) {
    fail Invalid { message: "plan {name}: another boat has that name" }
  }
}

fn read_lateness(entry: PlanEntry) -> Lateness {
  if entry.late_seconds.to_int() is some(whole)
      and F64(whole) == entry.late_seconds
      and Lateness.of(whole) is some(seconds) {
    return seconds
  }

  fail Invalid { message: "plan {entry.name}: late_seconds must be a whole number from 0 to 3600" }
}

fn read_points(entry: PlanEntry, legs: Int, chart: Bounds, land: [List<Point>]) -> List<PlanPoint> {
  var points = List<PlanPoint>()
  for index, point in entry.points {
    name = "plan {entry.name}: point {index + 1}"
    if not 1 <= point.leg <= legs {
      fail Invalid { message: "{name} is on leg {point.leg}, which the course doesn't have" }
    }

    if index > 0 and point.leg < entry.points[index - 1].leg {
      fail Invalid { message: "{name} is on a lower leg than the one before it" }
    }

    (some(x), some(y)) = (Meters.of(point.at.0), Meters.of(point.at.1))
      else fail Invalid { message: "{name} is off the chart" }

    at = point_at((x, y))
    check_afloat(name, at, chart, land)
    points.push(PlanPoint { buoys_before: point.leg - 1, at, within: centimeters(point.within) })
  }

  points
}

fn Course.check_marks(self) {
  var previous = @start
  for buoy in @buoys {
    check_afloat("buoy {buoy.name}", buoy.at, @chart, @land)
    if is_too_near(Segment { from: @start, to: @start }, buoy.at, @buoy_room) {
      fail Invalid { message: "the start is within buoy_room of buoy {buoy.name}" }
    }

    if buoy.at == previous {
      fail Invalid { message: "buoy {buoy.name} is in the same place as the one before it" }
    }

    previous = buoy.at
  }

  // The ends may be ashore, as with a line across the harbor's mouth.
  if not @chart.has(@finish.from) or not @chart.has(@finish.to) {
    fail Invalid { message: "the finish is off the chart" }
  }

  middle = @finish.middle()
  if not (0 < middle.x < @chart.high.x and 0 < middle.y < @chart.high.y) {
    fail Invalid { message: "the finish is along the chart's edge, so no boat could cross it" }
  }

  if @finish.side_of(previous) == 0 {
    fail Invalid { message: "the finish must be a line that lies across the last leg" }
  }
}

fn check_afloat(name: Str, point: Point, chart: Bounds, land: [List<Point>]) {
  if not chart.has(point) { fail Invalid { message: "{name} is off the chart" } }
  if is_ashore(point, land) { fail Invalid { message: "{name} is on land" } }
}
