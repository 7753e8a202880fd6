// A track that's sailed to a plan. Whoever steers it, it can't finish with a point left.
import ./boat { Boat, Order, Tack }
import ./course { Course }
import ./plan { Part, PlanPoint, is_reached_at, reached_in }
import ./track { Track }

// A point was reached this far through the move that brought the track to `moves` moves. If that's
// 0, it was reached at the start.
data Visit { moves: Size, part: Part }

// `visits` has an entry for each point that's behind the boat.
pub type Voyage { pub readonly points: [PlanPoint], pub readonly track: Track, visits: List<Visit> }
  claim @visits.size <= @points.size
  // A finisher has reached all of its points.
  claim if @track.boat.progress.passed >= @track.course.gates.size { @visits.size == @points.size }
  claim every i, visit in @visits { is_visit_to(@points[i], visit, @track) }
  // It reached them in order, even within one move.
  claim every i in 1..@visits.size {
    (earlier, later) = (@visits[i - 1], @visits[i])
    earlier.moves < later.moves or (earlier.moves == later.moves and earlier.part <= later.part)
  }

// The boat reached the point then, and the buoys before its leg have stayed rounded ever since.
spec fn is_visit_to(point: PlanPoint, visit: Visit, track: Track) -> Bool {
  if visit.moves > track.moves.size { return false }
  start = Boat.at_start(track.course, :port)
  (from, to) = if visit.moves == 0 {
    (start, start)
  } else {
    (track.moves[visit.moves - 1].from, track.moves[visit.moves - 1].to)
  }

  is_reached_at(visit.part, point, from, to, track.course.gates)
    and every i in visit.moves..track.moves.size {
      track.moves[i].to.progress.passed >= point.buoys_before
    }
}

pub fn Voyage.new(course: Course, points: [PlanPoint], tack: Tack) -> Voyage {
  track = Track(course, tack)
  parts = reached_in(points, track.boat, track.boat, course.gates)
  Voyage { points, track, visits: parts.map(part => Visit { moves: 0, part }) }
}

pub fn Voyage.points_left(self) -> [PlanPoint] { @points[@visits.size..] }

// Whether the move would finish with a point left.
pub fn Voyage.cuts_short(self, from: Boat, to: Boat) -> Bool {
  to.has_finished(@track.course)
    and reached_in(@points_left(), from, to, @track.course.gates).size < @points_left().size
}

// Returns false, and changes nothing, if the boat can't or mustn't carry out the order.
pub fn Voyage.follow(edit self, order: Order) -> Bool {
  from = @track.boat
  to = from.after(order, @track.course, from.weather(@track.course)) else return false
  if @cuts_short(from, to) or not @track.follow(order) { return false }

  // A point only counts after the buoys before its leg, so it's lost with the rounding of one.
  if @points[..@visits.size].find_where(point => point.buoys_before > to.progress.passed)
      is some(lost) {
    @visits.truncate(lost)
  }

  for part in reached_in(@points[@visits.size..], from, to, @track.course.gates) {
    @visits.push(Visit { moves: @track.moves.size, part })
  }

  true
}
