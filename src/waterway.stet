// Finds a short way by water to a mark, with no thought for wind or current.
import ./boat { Boat }
import ./course { Course }
import ./geometry { Point, Segment }
import ./grid { Grid }
import ./rounding { Progress }

// The same place is a different waypoint before and after a rounding.
pub data Waypoint { at: Point, progress: Progress }

pub fn Waypoint.of(boat: Boat) -> Waypoint { Waypoint { at: boat.at, progress: boat.progress } }

// Returns where a straight line to this place leads, or none if something is in the way.
fn Waypoint.straight_to(self, place: Point, course: Course) -> Waypoint? {
  path = Segment { from: @at, to: place }
  if not course.is_clear(path) { return none }
  Waypoint { at: place, progress: try @progress.after(path, course.gates) }
}

// A shortcut to a waypoint doesn't count if it goes the other side of a buoy.
pub fn Waypoint.can_see(self, other: Waypoint, course: Course) -> Bool {
  @straight_to(other.at, course) == other
}

data Candidate { waypoint: Waypoint, previous: Waypoint?, length: F64, estimate: F64 }

fn is_more_promising(a: Candidate, b: Candidate) -> Bool { a.estimate < b.estimate }

// Returns waypoints from `start` to just past the gate with this index, by an A* search.
pub fn find(course: Course, start: Waypoint, gate: Size) -> List<Waypoint>? {
  cells = Grid.over(course.chart)
  mark = course.buoys.get(gate)?.at else course.finish.middle()
  var reached_from = Map<Waypoint, Waypoint?>(), queue = Heap<Candidate>()
  queue.push(
    Candidate { waypoint: start, previous: none, length: 0.0, estimate: 0.0 },
    is_more_promising,
  )

  while queue.pop(is_more_promising) is some(candidate) {
    here = candidate.waypoint
    if reached_from.has(here) { continue }
    reached_from[here] = candidate.previous
    if here.progress.passed > gate { return trace_back(reached_from, here) }

    for cell in cells.cell_at(here.at).neighborhood() {
      next = here.straight_to(cells.center(cell), course) else continue
      if not next.progress.is_worth_exploring() or reached_from.has(next) { continue }
      length = candidate.length + here.at.distance_to(next.at)
      estimate = length + next.at.distance_to(mark)
      queue.push(Candidate { waypoint: next, previous: here, length, estimate }, is_more_promising)
    }
  }

  none
}

fn trace_back(reached_from: Map<Waypoint, Waypoint?>, end: Waypoint) -> List<Waypoint> {
  var way: List<Waypoint> = [end]
  while reached_from[way[way.size - 1]] is some(previous) { way.push(previous) }
  way.reversed()
}
