// Finds a short way by water to a mark or a plan's point, with no thought for wind or current.
import vectors { vec2 }
import ./boat { Boat }
import ./course { Course }
import ./geometry { Point, Segment }
import ./grid { Grid }
import ./plan { PlanPoint }
import ./rounding { Progress }

// Beside a shore, the chart's cells are halved until they're this many times smaller.
const finest_division = 16

// A step between smaller cells counts for this many times its length, so that the way only runs
// close to a shore where it has to.
const fine_step_cost = 4.0

// The same place is a different waypoint before and after a rounding.
pub data Waypoint { at: Point, progress: Progress }

pub fn Waypoint.of(boat: Boat) -> Waypoint { Waypoint { at: boat.at, progress: boat.progress } }

// Returns where a straight line to this place leads, or none if something is in the way.
fn Waypoint.straight_to(self, place: Point, course: Course) -> Waypoint? {
  path = Segment { from: @at, to: place }
  if not course.is_clear(path) { return none }
  Waypoint { at: place, progress: try @progress.after(path, course.gates) }
}

// A shortcut to a waypoint doesn't count if it goes the other side of a buoy.
pub fn Waypoint.can_see(self, other: Waypoint, course: Course) -> Bool {
  @straight_to(other.at, course) == other
}

// A way leads just past the gate with this index, or near enough to this point.
pub type Goal = gate(Size) | point(PlanPoint)

fn Waypoint.is_at(self, goal: Goal) -> Bool {
  match goal {
    :gate(gate) => @progress.passed > gate
    :point(point) => @progress.passed >= point.buoys_before and point.is_near(@at)
  }
}

// On the way to a point, the finish line is in the way as land is.
fn Waypoint.step_to(self, place: Point, goal: Goal, course: Course) -> Waypoint? {
  next = try @straight_to(place, course)
  if goal is :point(_) and next.progress.passed == course.gates.size { none } else { next }
}

// Heads straight for the point. If something is in the way, it may still get near enough, and then
// it aims well inside the circle, so that the boat doesn't just miss it.
fn Waypoint.approach(self, point: PlanPoint, course: Course) -> Waypoint? {
  outward = point.at.vector_to(@at).normalize_or_zero()
  var deepest: Waypoint? = none, depth = 2
  loop {
    place = point.at.moved(outward.scale(F64(point.within - depth)))
    next = @step_to(place, :point(point), course) else return deepest
    if not next.is_at(:point(point)) { return deepest }
    if depth == point.within { return next }
    deepest = next
    depth = min(2 * depth, point.within)
  }
}

// A buoy or a point and the width of its circle, or the finish line and its length, in centimeters.
data Mark { at: Point, width: F64 }

fn mark_of(goal: Goal, course: Course) -> Mark {
  gate = match goal {
    :gate(index) => index
    :point(point) => return Mark { at: point.at, width: F64(2 * point.within) }
  }

  if course.buoys.get(gate) is some(buoy) {
    return Mark { at: buoy.at, width: F64(2 * course.buoy_room) }
  }

  // It's a meter past the middle of the line, so that to get there is to finish.
  line = course.gates[gate].inner.line
  along = line.from.vector_to(line.to)
  past = vec2(-along.y, along.x).scale(100.0 / along.length())
  Mark { at: line.middle().moved(past), width: along.length() }
}

// Returns the steps to the cells around, and what each costs. A gap or a mark can fall between the
// chart's cells, so where there may be one, it tries smaller cells as well.
fn Waypoint.steps(self, goal: Goal, mark: Mark, course: Course) -> List<(Waypoint, F64)> {
  usual_side = Grid.over(course.chart).side
  var steps = List<(Waypoint, F64)>(), side = usual_side

  // A way from cell to cell might only graze the end of the finish line, and the boat would miss
  // it.
  last_step = match goal {
    :gate(_) => @straight_to(mark.at, course)
    :point(point) => @approach(point, course)
  }

  if last_step is some(next) { steps.push((next, @at.distance_to(next.at))) }

  loop {
    cells = Grid.with_side(course.chart, side)
    weight = if side == usual_side { 1.0 } else { fine_step_cost }
    var is_blocked = false
    for cell in cells.cell_at(@at).neighborhood() {
      match @step_to(cells.center(cell), goal, course) {
        some(next) => steps.push((next, @at.distance_to(next.at) * weight))
        none => is_blocked = true
      }
    }

    may_miss_a_gap = is_blocked and side * finest_division > usual_side
    may_miss_the_mark = max(mark.width, @at.distance_to(mark.at)) < F64(2 * side)

    // Cells of about a meter are small enough for any boat.
    if side < 200 or not (may_miss_a_gap or may_miss_the_mark) { return steps }
    side /= 2
  }
}

data Candidate { waypoint: Waypoint, previous: Waypoint?, length: F64, estimate: F64 }

fn is_more_promising(a: Candidate, b: Candidate) -> Bool { a.estimate < b.estimate }

// Returns waypoints from `start` to the goal, by an A* search. Each one's progress is allowed.
pub fn find(
  course: Course,
  start: Waypoint,
  goal: Goal,
  is_allowed: fn(Progress) -> Bool,
) -> List<Waypoint>? {
  mark = mark_of(goal, course)
  var reached_from = Map<Waypoint, Waypoint?>(), queue = Heap<Candidate>()
  queue.push(
    Candidate { waypoint: start, previous: none, length: 0.0, estimate: 0.0 },
    is_more_promising,
  )

  while queue.pop(is_more_promising) is some(candidate) {
    here = candidate.waypoint
    if reached_from.has(here) { continue }
    reached_from[here] = candidate.previous
    if here.is_at(goal) { return filled_in(trace_back(reached_from, here), course) }

    for (next, cost) in here.steps(goal, mark, course) {
      if not is_allowed(next.progress) or reached_from.has(next) { continue }
      length = candidate.length + cost
      estimate = length + next.at.distance_to(mark.at)
      queue.push(Candidate { waypoint: next, previous: here, length, estimate }, is_more_promising)
    }
  }

  none
}

fn trace_back(reached_from: Map<Waypoint, Waypoint?>, end: Waypoint) -> List<Waypoint> {
  var way: List<Waypoint> = [end]
  while reached_from[way[way.size - 1]] is some(previous) { way.push(previous) }
  way.reversed()
}

// Adds a waypoint in each cell along the way's long steps. Otherwise a boat that's off to one side
// of such a step, and can't see its end, would head back to where it begins.
fn filled_in(way: [Waypoint], course: Course) -> List<Waypoint> {
  side = Grid.over(course.chart).side
  var filled: List<Waypoint> = [way[0]]
  for i in 1..way.size {
    (from, to) = (way[i - 1], way[i])
    path = from.at.vector_to(to.at)
    pieces = max((to.at.x - from.at.x).abs(), (to.at.y - from.at.y).abs()) / side
    for piece in 1..pieces {
      place = from.at.moved(path.scale(F64(piece) / F64(pieces)))
      filled.push(from.straight_to(place, course) else continue)
    }

    filled.push(to)
  }

  filled
}
