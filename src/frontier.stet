// Works out everywhere that a boat could have reached since it began a leg.
import ./boat { Boat, Tack, knot }
import ./contour { Field }
import ./course { Course }
import ./geometry { Point, Segment }
import ./grid { Cell, Grid }
import ./headway { first_foul }
import ./rounding { Progress }
import ./search { Search }
import ./track { Track }

const unreached = 1e12

// The field has this many cells around the chart, so that outlines close out of sight.
const margin = 2

// A boat began a leg as one of `boats`, sailed through the states in `along`, and left it at `end`.
pub data Leg { boats: List<Boat>, along: List<Boat> = [], end: Int }

// The field holds the first second at which the boat could have been in each cell.
pub type Frontier { grid: Grid, arrivals: Field }

// A boat that didn't finish stays on its last leg until its track ends.
pub fn legs_of(track: Track) -> List<Leg> {
  var legs = List<Leg>(), boats = Tack.all.map(tack => Boat.at_start(track.course, tack))
  for boat in track.at_gates() {
    legs.push(Leg { boats, end: boat.second })
    boats = [boat]
  }

  if track.finish_second() is none { legs.push(Leg { boats, end: track.boat.second }) }
  for edit leg in legs {
    leg.along =
      track.moves.map(move => move.to).filter(boat => leg.boats[0].second < boat.second <= leg.end)
  }

  legs
}

// After a minute, boats on neighboring headings are five seconds' sailing apart. Smaller
// cells would fall between them, and fray the outline.
pub fn grid_for(course: Course) -> Grid {
  spacing = (course.polar.top_speed() * knot * 5.0).to_int() else panic("speeds are finite")
  Grid.with_side(course.chart, max(Grid.over(course.chart).side, spacing))
}

pub fn Frontier.new(course: Course, grid: Grid, leg: Leg) -> Frontier {
  (columns, rows) = (grid.columns + 2 * margin, grid.rows + 2 * margin)
  arrivals = Field { columns, rows, values: List.filled(columns * rows, unreached) }
  var frontier = Frontier { grid, arrivals }

  // It also spreads from wherever the boat really was, since the search might miss that way.
  boats = (leg.boats + leg.along).map(boat => Boat { ..boat, progress: Progress {} })
  open_water = course.without_marks()
  var search = Search(open_water, grid, boats)

  // It sails past the leg's end, so that the last outline has times on both sides of it.
  while not search.is_over() and search.second < leg.end + 60 {
    search.advance((from, to) => frontier.record(from, to, course))
  }

  frontier.smooth()
  frontier.run_ashore(course)
  frontier
}

fn Frontier.index_of(self, cell: Cell) -> Int {
  (cell.row + margin) * @arrivals.columns + cell.column + margin
}

// Gives each cell along a move the time at which the boat is abreast of its center.
fn Frontier.record(edit self, from: Boat, to: Boat, course: Course) {
  if from.at == to.at { return }
  path = from.at.vector_to(to.at)
  steps = max((to.at.x - from.at.x).abs(), (to.at.y - from.at.y).abs()) / @grid.side + 1
  seconds_per_centimeter = path.scale(F64(to.second - from.second) / path.length_squared())
  var is_judged = false
  for step in 0..=steps {
    place = Point {
      x: from.at.x + (to.at.x - from.at.x) * step / steps,
      y: from.at.y + (to.at.y - from.at.y) * step / steps,
    }

    cell = @grid.cell_at(place)
    center = @grid.center(cell)
    second = F64(from.second) + max(from.at.vector_to(center).dot(seconds_per_centimeter), 0.0)
    index = @index_of(cell)
    if second < @arrivals.values[index]
        and not course.shore.blocks(Segment { from: place, to: center }) {
      // Judging is slow, so it waits until the move turns out to matter.
      if not is_judged and first_foul(from, to, course, from.weather(course)) is not none { return }
      is_judged = true
      @arrivals.values[index] = second
    }
  }
}

// Evens out the chance of just where each move crossed a cell. It blends opposite neighbors in
// pairs, and skips a pair that's far from its middle, as one across a breakwater would be.
fn Frontier.smooth(edit self) {
  rough = copy @arrivals.values
  columns = @arrivals.columns
  for index, second in rough {
    if second == unreached { continue }
    var total = second, count = 1.0
    for step in [1, columns - 1, columns, columns + 1] {
      pair = rough[index - step] + rough[index + step]
      if (pair / 2.0 - second).abs() > 30.0 { continue }
      total += pair
      count += 2.0
    }

    // A boat really did get here by then, so the cell becomes only a little later.
    @arrivals.values[index] = min(total / count, second + 2.0)
  }
}

// Carries the times one cell onto the land and off the chart, where the picture hides them.
// Otherwise an outline would zigzag along the coast.
fn Frontier.run_ashore(edit self, course: Course) {
  afloat = copy @arrivals.values
  for row in -1..=@grid.rows {
    for column in -1..=@grid.columns {
      cell = Cell { column, row }
      if afloat[@index_of(cell)] < unreached { continue }
      reached = cell.neighborhood()
        .map(near => afloat[@index_of(near)])
        .filter(second => second < unreached)
      if reached.is_empty() { continue }
      center = @grid.center(cell)
      if not course.chart.has(center) or course.is_land(center) {
        @arrivals.values[@index_of(cell)] = reached.sum() / F64(reached.size)
      }
    }
  }
}

// Returns closed loops around everywhere that the boat could have reached by this second.
pub fn Frontier.outlines(self, second: Int) -> List<List<Point>> {
  corner = @grid.center(Cell { column: -margin, row: -margin })
  @arrivals.outlines(F64(second)).map(points => {
    contour.simplified(points, 0.08).map(point => corner.moved(point.scale(F64(@grid.side))))
  })
}
