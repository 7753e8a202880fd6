// Finds a short way by water to a mark, with no thought for wind or current.
import vectors { vec2 }
import ./boat { Boat }
import ./course { Course }
import ./geometry { Point, Segment }
import ./grid { Grid }
import ./rounding { Progress }

// Beside a shore, the chart's cells are halved until they're this many times smaller.
const finest_division = 16

// A step between smaller cells counts for this many times its length, so that the way only runs
// close to a shore where it has to.
const fine_step_cost = 4.0

// The same place is a different waypoint before and after a rounding.
pub data Waypoint { at: Point, progress: Progress }

pub fn Waypoint.of(boat: Boat) -> Waypoint { Waypoint { at: boat.at, progress: boat.progress } }

// Returns where a straight line to this place leads, or none if something is in the way.
fn Waypoint.straight_to(self, place: Point, course: Course) -> Waypoint? {
  path = Segment { from: @at, to: place }
  if not course.is_clear(path) { return none }
  Waypoint { at: place, progress: try @progress.after(path, course.gates) }
}

// A shortcut to a waypoint doesn't count if it goes the other side of a buoy.
pub fn Waypoint.can_see(self, other: Waypoint, course: Course) -> Bool {
  @straight_to(other.at, course) == other
}

// A buoy and the width of its circle, or the finish line and its length, in centimeters.
data Mark { at: Point, width: F64 }

fn mark_of(gate: Size, course: Course) -> Mark {
  if course.buoys.get(gate) is some(buoy) {
    return Mark { at: buoy.at, width: F64(2 * course.buoy_room) }
  }

  // It's a meter past the middle of the line, so that to get there is to finish.
  line = course.gates[gate].line
  along = line.from.vector_to(line.to)
  past = vec2(-along.y, along.x).scale(100.0 / along.length())
  Mark { at: line.middle().moved(past), width: along.length() }
}

// Returns the steps to the cells around, and what each costs. A gap or a mark can fall between the
// chart's cells, so where there may be one, it tries smaller cells as well.
fn Waypoint.steps(self, mark: Mark, course: Course) -> List<(Waypoint, F64)> {
  usual_side = Grid.over(course.chart).side
  var steps = List<(Waypoint, F64)>(), side = usual_side

  // A way from cell to cell might only graze the end of the finish line, and the boat would miss
  // it.
  if @straight_to(mark.at, course) is some(next) { steps.push((next, @at.distance_to(next.at))) }

  loop {
    cells = Grid.with_side(course.chart, side)
    weight = if side == usual_side { 1.0 } else { fine_step_cost }
    var is_blocked = false
    for cell in cells.cell_at(@at).neighborhood() {
      match @straight_to(cells.center(cell), course) {
        some(next) => steps.push((next, @at.distance_to(next.at) * weight))
        none => is_blocked = true
      }
    }

    may_miss_a_gap = is_blocked and side * finest_division > usual_side
    may_miss_the_mark = max(mark.width, @at.distance_to(mark.at)) < F64(2 * side)

    // Cells of about a meter are small enough for any boat.
    if side < 200 or not (may_miss_a_gap or may_miss_the_mark) { return steps }
    side /= 2
  }
}

data Candidate { waypoint: Waypoint, previous: Waypoint?, length: F64, estimate: F64 }

fn is_more_promising(a: Candidate, b: Candidate) -> Bool { a.estimate < b.estimate }

// Returns waypoints from `start` to just past the gate with this index, by an A* search.
pub fn find(course: Course, start: Waypoint, gate: Size) -> List<Waypoint>? {
  mark = mark_of(gate, course)
  var reached_from = Map<Waypoint, Waypoint?>(), queue = Heap<Candidate>()
  queue.push(
    Candidate { waypoint: start, previous: none, length: 0.0, estimate: 0.0 },
    is_more_promising,
  )

  while queue.pop(is_more_promising) is some(candidate) {
    here = candidate.waypoint
    if reached_from.has(here) { continue }
    reached_from[here] = candidate.previous
    if here.progress.passed > gate { return trace_back(reached_from, here) }

    for (next, cost) in here.steps(mark, course) {
      if not next.progress.is_worth_exploring() or reached_from.has(next) { continue }
      length = candidate.length + cost
      estimate = length + next.at.distance_to(mark.at)
      queue.push(Candidate { waypoint: next, previous: here, length, estimate }, is_more_promising)
    }
  }

  none
}

fn trace_back(reached_from: Map<Waypoint, Waypoint?>, end: Waypoint) -> List<Waypoint> {
  var way: List<Waypoint> = [end]
  while reached_from[way[way.size - 1]] is some(previous) { way.push(previous) }
  way.reversed()
}
