// How the land lies around a buoy: where the shortest ways by water come from, and what's behind
// it.
//
// A shortest way is straight from one corner of land to the next. It may not touch the shore, so
// the search goes by the four places that are a centimeter diagonally off each corner.
import ./geometry { Bounds, Point, Segment, Vector, outline }
import ./land { is_ashore }
import ./landmass { Landmasses, reaches_the_edge }
import ./shore { Shore }

// In centimeters. Ways whose lengths differ by less are equally short.
const tie = 1e-3

const near_edges = 16

// A place where a way may turn. It's `at` a corner of land, which lies between two others, and is
// about as far along the shore as the edge with the index `edge`. `polygon` is the land's index.
data Turning { at: Point, before: Point, corner: Point, after: Point, edge: Size, polygon: Size }

// A tight string only turns at a corner that it skirts, with the shore all on one side.
fn Turning.is_skirted_by(self, line: Segment) -> Bool {
  side = line.side_of(@corner).sign()
  line.side_of(@before).sign() == side and line.side_of(@after).sign() == side
}

pub type Waters {
  chart: Bounds,
  land: [List<Point>],
  pub readonly shore: read Shore,
  turnings: List<Turning>,
  pub readonly masses: Landmasses,
}

pub fn Waters.new(chart: Bounds, land: [List<Point>], shore: Shore) -> Waters {
  claim result.shore.edges == shore.edges
  claim result.masses.has_mainland() == reaches_the_edge(land, chart)

  var turnings = List<Turning>(), first_edge = 0
  for polygon, corners in land {
    var distinct = copy corners
    distinct.dedup()
    if distinct.size > 1 and distinct.first() == distinct.last() { _ = distinct.pop() }
    for i, corner in distinct {
      before = distinct[(i - 1).floor_mod(distinct.size)]
      after = distinct[(i + 1) % distinct.size]
      for (east, north) in [(-1, -1), (-1, 1), (1, -1), (1, 1)] {
        at = Point { x: corner.x + east, y: corner.y + north }
        if chart.has(at) {
          turnings.push(Turning { at, before, corner, after, edge: first_edge + i, polygon })
        }
      }
    }

    first_edge += corners.size
  }

  Waters { chart, land, shore, turnings, masses: Landmasses(chart, land) }
}

// Returns where a way from the buoy to the line ends. That's its middle, or if that's ashore, about
// the nearest place on it that isn't.
pub fn Waters.end_of_way(self, buoy: Point, line: Segment) -> Point {
  claim result == line.middle() or @shore.blocks(Segment { from: line.middle(), to: buoy })

  if not @shore.blocks(Segment { from: line.middle(), to: buoy }) { return line.middle() }
  hundredth = line.from.vector_to(line.to).scale(0.01)
  for steps in 0..50 {
    for way in [1, -1] {
      place = line.middle().moved(hundredth.scale(F64(way * steps)))
      if not is_ashore(place, @land) { return place }
    }
  }

  line.middle()
}

// Returns the indexes of the polygons that have a say in how a boat goes around the buoy: the
// mainland, and the islands that are `touched` by the `detours` on the ways to it and from it.
pub fn Waters.land_that_counts(
  self,
  buoy: Point,
  outward: Vector,
  detours: [Segment],
  touched: [Size],
) -> List<Size> {
  claim result.is_empty()
    or @masses.has_mainland()
    or not (touched.is_empty() and detours.is_empty())

  counted = @masses.mainland_and(touched)

  // A way can pass behind an island without touching it, where other land overlaps its end. A gate
  // has to stop short of the way, so the last such island counts too.
  to_the_way = distance_to_first(buoy, outward, detours) else return counted
  if distance_to_first(buoy, outward, @edges_of(counted)) is some(distance)
      and distance < to_the_way {
    return counted
  }

  var last: Size? = none, farthest = 0.0
  for polygon, corners in @land {
    distance = distance_to_first(buoy, outward, outline(corners)) else continue
    if farthest < distance < to_the_way {
      last = polygon
      farthest = distance
    }
  }

  @masses.mainland_and(touched + [last else return counted])
}

pub fn Waters.edges_of(self, polygons: [Size]) -> List<Segment> {
  claim if polygons.is_empty() { result.is_empty() }

  polygons.flat_map(polygon => outline(@land[polygon]))
}

// Returns the corners of this shore that are within 45 degrees of `outward`, and nearer to the buoy
// than the first shore or edge of the chart straight that way. A gate that ran straight could slip
// past such a corner, and let a boat go around the land in place of the buoy.
pub fn Waters.corners_behind(self, buoy: Point, outward: Vector, shore: [Segment]) -> List<Point> {
  (low, high) = (@chart.low, @chart.high)
  frame = outline([low, Point { ..low, x: high.x }, high, Point { ..low, y: high.y }])
  reach = distance_to_first(buoy, outward, shore + frame) else 0.0
  shore.map(edge => edge.from).filter(corner => {
    gap = buoy.vector_to(corner)
    gap.cross(outward).abs() < gap.dot(outward) and gap.length() < reach
  })
}

fn distance_to_first(from: Point, direction: Vector, edges: [Segment]) -> F64? {
  edges.filter_map(edge => distance_along(from, direction, edge)).min()
}

// Returns how far it is to the edge in this direction, or none if that misses it.
fn distance_along(from: Point, direction: Vector, edge: Segment) -> F64? {
  (gap, along) = (from.vector_to(edge.from), edge.from.vector_to(edge.to))
  slant = direction.cross(along)
  (distance, share) = (gap.cross(along) / slant, gap.cross(direction) / slant)
  if distance > 0.0 and 0.0 <= share <= 1.0 { distance } else { none }
}

// A turning that's been reached, and the least that a way through it could measure.
data Candidate { index: Size, length: F64, estimate: F64 }

fn is_more_promising(a: Candidate, b: Candidate) -> Bool { a.estimate < b.estimate }

// A way from a mark comes straight to the buoy from `last`, which is the mark or a corner of land.
// It takes the `detour` to get to that corner, and touches the polygons with these indexes.
pub data Way { last: Point, detour: List<Segment> = [], touched: List<Size> = [] }

// Returns the shortest ways from the mark to the buoy. The way is straight if that line is clear,
// or if no water joins the two.
pub fn Waters.shortest_ways(self, mark: Point, buoy: Point) -> List<Way> {
  claim result == [Way { last: mark }] or @shore.blocks(Segment { from: mark, to: buoy })

  if not @shore.blocks(Segment { from: mark, to: buoy }) { return [Way { last: mark }] }
  ways = @search(mark, buoy)
  if ways.is_empty() { [Way { last: mark }] } else { ways }
}

// It's an A* search, which goes on until it has found the last corner of every way that ties.
fn Waters.search(self, mark: Point, buoy: Point) -> List<Way> {
  var lengths = List.filled(@turnings.size, F64.infinity()), queue = Heap<Candidate>()
  var reached_from: List<Size?> = List.filled(@turnings.size, none)
  var ways = List<Way>(), shortest = F64.infinity()
  var latest: Size? = none, length = 0.0
  loop {
    here = latest.map(index => @turnings[index])
    from = here?.at else mark
    for index, next in @turnings {
      line = Segment { from, to: next.at }
      if here is some(turning) and not turning.is_skirted_by(line) { continue }
      total = length + from.distance_to(next.at)
      if not next.is_skirted_by(line) or total >= lengths[index] { continue }
      if here is some(turning) and @is_blocked_near(turning, line) { continue }
      if @is_blocked_near(next, line) or @shore.blocks(line) { continue }
      lengths[index] = total
      reached_from[index] = latest
      estimate = total + next.at.distance_to(buoy)
      queue.push(Candidate { index, length: total, estimate }, is_more_promising)
    }

    // A shorter way to a turning may have been found since it was queued.
    while queue.peek() is some(first) and first.length > lengths[first.index] {
      _ = queue.pop(is_more_promising)
    }

    best = queue.pop(is_more_promising) else return ways
    if best.estimate > shortest + tie { return ways }
    reached = @turnings[best.index]
    if not @shore.blocks(Segment { from: reached.at, to: buoy }) {
      shortest = min(shortest, best.estimate)
      ways.push(@trace_back(best.index, reached_from, mark))
    }

    latest = best.index
    length = best.length
  }
}

fn Waters.trace_back(self, last: Size, reached_from: [Size?], mark: Point) -> Way {
  var way = Way { last: @turnings[last].corner }, next: Size? = last
  while next is some(index) {
    next = reached_from[index]
    from = next.map(earlier => @turnings[earlier].at) else mark
    way.detour.push(Segment { from, to: @turnings[index].at })
    way.touched.push(@turnings[index].polygon)
  }

  way
}

// On a long, rough shore, most lines are blocked close to one end, which is much quicker to find.
fn Waters.is_blocked_near(self, turning: Turning, line: Segment) -> Bool {
  (first, last) =
    (max(turning.edge - near_edges, 0), min(turning.edge + near_edges, @shore.edges.size))
  @shore.edges[first..last].any(edge => edge.touches(line))
}
