// Works out a way around a buoy or over the finish, for a boat that fumbles it by heading for it.
// It spreads over the water near the mark, and keeps the first boat to reach each cell.
import ./boat { Boat, Order, Tack, knot, seconds_per_move }
import ./direct { sail_on }
import ./geometry { Point, bearing_of, turn_between }
import ./grid { Cell, Grid }
import ./polar { Angle }
import ./rounding { Progress }
import ./voyage { Voyage }

// In centimeters. A boat is at a mark while it's within this and `buoy_room` of it.
const margin = 3_500

const degrees_between_headings = 15
const cells_to_the_rim = 20.0
const cells_on_a_beat = 20

// A turn counts for this many seconds more than it takes, so that a free one isn't made for
// nothing.
const reluctance = 5

// The water around the mark whose gate has this index. If it's a buoy, the boat is to leave it
// toward `onward`. If it's the middle of the finish, any part of the line will do.
pub data Rounding { index: Size, mark: Point, radius: F64, onward: Point?, points_left: Size }

// Returns none unless the boat is at its next mark, with no point to reach first.
pub fn Rounding.ahead_of(voyage: Voyage) -> Rounding? {
  (boat, course) = (voyage.track.boat, voyage.track.course)
  index = boat.progress.passed
  mark = course.buoys.get(index)?.at else course.finish.middle()
  radius = F64(course.buoy_room + margin)
  if boat.has_finished(course) or boat.at.distance_to(mark) > radius { return none }

  var onward = course.bends.get(index)?.next
  if voyage.points_left().first() is some(point) {
    if point.buoys_before <= index { return none }
    if point.buoys_before == index + 1 { onward = point.at }
  }

  Rounding { index, mark, radius, onward, points_left: voyage.points_left().size }
}

// Whether the boat has rounded the mark and left it behind, or has got to what comes next.
pub fn Rounding.is_over(self, voyage: Voyage) -> Bool {
  voyage.points_left().size < @points_left or @has_left(voyage.track.boat, 90.0)
}

// A boat that leaves more than some degrees off its way might yet be swept back across the gate.
fn Rounding.has_left(self, boat: Boat, degrees: F64) -> Bool {
  if boat.progress.passed != @index + 1 { return boat.progress.passed > @index }
  onward = @mark.vector_to(@onward else return true)
  away = @mark.vector_to(boat.at)
  away.length() > @radius and turn_between(bearing_of(onward), bearing_of(away)).abs() <= degrees
}

// A boat that has followed `orders` since the step with the index `from`.
data Step { boat: Boat, orders: List<Order>, from: Size?, cost: Int, is_at_a_point: Bool = false }

fn is_cheaper(a: Step, b: Step) -> Bool { a.cost < b.cost }

data Berth { cell: Cell, tack: Tack, progress: Progress }

fn berth_of(boat: Boat, grid: Grid) -> Berth {
  Berth { cell: grid.cell_at(boat.at), tack: boat.tack, progress: boat.progress }
}

// These orders take a boat past the mark, and have it on its way by the second `end`.
pub data Maneuver { orders: List<Order>, end: Int }

pub fn Rounding.worked_out(self, voyage: Voyage) -> Maneuver? {
  (first, course) = (voyage.track.boat, voyage.track.course)

  // It may have to stand off by as far as it drifts in a turn or two.
  drift = first.weather(course).current.length() * knot * F64(course.turn_seconds)
  rim = 2.0 * (@radius + drift)
  side = (rim / cells_to_the_rim).to_int() else panic("a current is finite")
  grid = Grid.with_side(course.chart, side)

  var steps = List<Step>(), taken = Set<Berth>(), queue = Heap<Step>()
  queue.push(Step { boat: first, orders: [], from: none, cost: 0 }, is_cheaper)
  while queue.pop(is_cheaper) is some(step) {
    boat = step.boat
    if step.is_at_a_point or @has_left(boat, 45.0) { return traced_back(step, steps) }
    is_astray = boat.at.distance_to(@mark) > rim
      or boat.progress.passed < @index
      or not boat.progress.is_worth_exploring(first.progress.to_unwind())
    if is_astray or taken.has(berth_of(boat, grid)) { continue }
    _ = taken.add(berth_of(boat, grid))

    for next in step.onward(steps.size, voyage, grid) { queue.push(next, is_cheaper) }
    steps.push(step)
  }

  none
}

// Returns a turn, and a step into another cell on each heading. There's nothing to steer in a calm.
fn Step.onward(self, index: Size, voyage: Voyage, grid: Grid) -> List<Step> {
  course = voyage.track.course
  weather = @boat.weather(course)
  if weather.is_calm() { return [] }
  here = Step { ..self, orders: [], from: index }
  var steps = List<Step>()
  if @boat.after(:turn, course, weather) is some(turned) and voyage.allows(@boat, turned) {
    var step = copy here
    step.follow(:turn, turned, voyage)
    steps.push(step)
  }

  closest = course.polar.close_hauled(weather.wind_speed)
  for angle in closest..180 + degrees_between_headings by degrees_between_headings {
    var step = copy here

    // A boat that bears away is first into most cells, and would crowd out a long beat.
    for _ in 0..if angle == closest { cells_on_a_beat } else { 1 } {
      step = step.held(min(angle, 180), voyage, grid) else break
      steps.push(step)
    }
  }

  steps
}

// Holds an angle to the wind until the boat is in another berth, for a minute at most.
fn Step.held(self, angle: Angle, voyage: Voyage, grid: Grid) -> Step? {
  course = voyage.track.course
  weather = @boat.weather(course)
  farthest = @boat.at.distance_to(@boat.sailed(angle, seconds_per_move, course, weather))
  share = F64(2 * grid.side) / farthest
  seconds = (share * F64(seconds_per_move)).ceil().to_int_clamped(1, seconds_per_move)

  var step = copy self
  while not step.is_at_a_point and berth_of(step.boat, grid) == berth_of(@boat, grid) {
    if step.boat.second >= @boat.second + 60 { return none }
    (order, next) = try sail_on(step.boat, angle, seconds, voyage, step.boat.weather(course))
    step.follow(order, next, voyage)
  }

  step
}

fn Step.follow(edit self, order: Order, next: Boat, voyage: Voyage) {
  @orders.push(order)
  @cost += next.second - @boat.second + if order is :turn { reluctance } else { 0 }
  @is_at_a_point = voyage.reaches_a_point(@boat, next)
  @boat = next
}

fn traced_back(last: Step, steps: [Step]) -> Maneuver {
  var orders = copy last.orders, from = last.from
  while from is some(index) {
    orders = steps[index].orders + orders
    from = steps[index].from
  }

  Maneuver { orders, end: last.boat.second }
}
