// A track that's sailed to a plan. Whoever steers it, it can't sail before its time, or finish with
// a point left.
import ./boat { Boat, Order, Tack, only_drifts }
import ./course { Course }
import ./plan { Lateness, Part, PlanPoint, is_reached_at, reached_in }
import ./track { Move, Track }

// A point was reached this far through the move that brought the track to `moves` moves. If that's
// 0, it was reached at the start.
data Visit { moves: Size, part: Part }

// `visits` has an entry for each point that's behind the boat. For those to count, the first
// `buoys_to_keep` have to stay rounded.
pub type Voyage {
  pub readonly points: [PlanPoint],
  pub readonly late_seconds: Lateness,
  pub readonly track: Track,
  pub readonly buoys_to_keep: Size = 0,
  visits: List<Visit>,
}
  claim @visits.size <= @points.size
  claim every i in 0..@visits.size { @points[i].buoys_before <= @buoys_to_keep }
  // A finisher has reached all of its points.
  claim if @track.finish_second() is not none { @visits.size == @points.size }
  claim every i, visit in @visits { is_visit_to(@points[i], visit, @track) }
  // It reached them in order, even within one move.
  claim every i in 1..@visits.size {
    (earlier, later) = (@visits[i - 1], @visits[i])
    earlier.moves < later.moves or (earlier.moves == later.moves and earlier.part <= later.part)
  }
  // A late boat doesn't sail until its seconds are up, and gains no ground but what the current
  // gives it.
  claim every move in @track.moves { is_timely(move, @late_seconds) }
  claim every move in @track.moves {
    if move.from.second < @late_seconds { is_only_carried(move) }
  }

spec fn is_timely(move: Move, late_seconds: Int) -> Bool {
  if move.from.second < late_seconds {
    move.order is :drift(_) | :anchor(_) and move.to.second <= late_seconds
  } else {
    move.order is not :drift(_)
  }
}

spec fn is_only_carried(move: Move) -> Bool {
  seconds = move.to.second - move.from.second
  goes_with_the_current = seconds <= 10 and only_drifts(move.path(), seconds, move.weather)
  move.to.tack == move.from.tack and (move.to.at == move.from.at or goes_with_the_current)
}

// The boat reached the point then, and the buoys before its leg have stayed rounded ever since.
spec fn is_visit_to(point: PlanPoint, visit: Visit, track: Track) -> Bool {
  if visit.moves > track.moves.size { return false }
  start = Boat.at_start(track.course, :port)
  (from, to) = if visit.moves == 0 {
    (start, start)
  } else {
    (track.moves[visit.moves - 1].from, track.moves[visit.moves - 1].to)
  }

  is_reached_at(visit.part, point, from, to, track.course.gates)
    and every i in visit.moves..track.moves.size {
      track.moves[i].to.progress.passed >= point.buoys_before
    }
}

pub fn Voyage.new(
  course: Course,
  points: [PlanPoint],
  tack: Tack,
  late_seconds: Lateness = 0,
) -> Voyage {
  track = Track(course, tack)
  parts = reached_in(points, track.boat, track.boat, course.gates)
  Voyage { points, late_seconds, track, visits: parts.map(part => Visit { moves: 0, part }) }
}

pub fn Voyage.points_left(self) -> [PlanPoint] { @points[@visits.size..] }

pub fn Voyage.reaches_a_point(self, from: Boat, to: Boat) -> Bool {
  not reached_in(@points_left().first_items(1), from, to, @track.course.gates).is_empty()
}

// A move mustn't finish with a point left, or undo a buoy that a point behind the boat came after.
pub fn Voyage.allows(self, from: Boat, to: Boat) -> Bool {
  course = @track.course
  if to.progress.passed < @buoys_to_keep { return false }
  not to.has_finished(course)
    or reached_in(@points_left(), from, to, course.gates).size == @points_left().size
}

// Whether a turn from here may drift. If not, the boat holds its place, as it would by a shore.
pub fn Voyage.may_drift(self) -> Bool {
  boat = @track.boat
  adrift = boat.after(:turn, @track.course, boat.weather(@track.course)) else return true
  @allows(boat, adrift)
}

// Until its seconds are up, a late boat can only drift or hold its place.
fn Voyage.is_time_for(self, order: Order) -> Bool {
  seconds_left = @late_seconds - @track.boat.second
  match order {
    :sail(_, _) | :turn => seconds_left <= 0
    :drift(seconds) => seconds <= seconds_left
    :anchor(seconds) => seconds_left <= 0 or seconds <= seconds_left
  }
}

// Returns false, and changes nothing, if the boat can't or mustn't carry out the order.
pub fn Voyage.follow(edit self, order: Order) -> Bool {
  if not @is_time_for(order) { return false }
  from = @track.boat
  may_drift = @may_drift()
  to = from.after(order, @track.course, from.weather(@track.course), may_drift) else return false
  if not @allows(from, to) { return false }

  parts = reached_in(@points_left(), from, to, @track.course.gates)
  if not @track.follow(order, may_drift) { return false }
  prove every i, visit in @visits { is_visit_to(@points[i], visit, @track) }

  first = @visits.size
  for index, part in parts {
    invariant @visits.size == first + index

    @buoys_to_keep = max(@buoys_to_keep, @points[@visits.size].buoys_before)
    @visits.push(Visit { moves: @track.moves.size, part })
  }

  true
}
