// All that one boat did in the race. Whoever steers it, a Track can only hold fair moves.
import ./boat { Boat, Order, Tack, Weather, is_fair }
import ./course { Course }
import ./geometry { Segment }
import ./land { is_afloat, stays_afloat }
import ./rounding { Which, credit_for, earned_at }

pub data Move { from: Boat, order: Order, to: Boat, weather: Weather }

pub fn Move.path(self) -> Segment { Segment { from: @from.at, to: @to.at } }

// `boat` is where the moves end. `roundings` has the index of the move that passed each gate.
pub type Track {
  pub readonly course: read Course,
  pub readonly moves: List<Move>,
  pub readonly boat: Boat,
  roundings: List<Size>,
}
  // The moves join up, from the start to where the boat is.
  claim {
    first = @moves.first()?.from else @boat
    first.at == @course.start and first.second == 0 and first.progress.passed == 0
  }
  claim every i in 1..@moves.size { @moves[i].from == @moves[i - 1].to }
  claim if @moves.last() is some(last) { last.to == @boat }
  claim every move in @moves {
    is_fair(move.from, move.order, move.to, @course, move.weather)
  }
  claim every move in @moves { identical(move.weather, move.from.weather(@course)) }
  // The boat is never on land, wherever the shore lies and however its polygons overlap.
  claim is_afloat(@boat.at, @course.land)
  claim every move in @moves { is_afloat(move.to.at, @course.land) }
  // Each gate that's behind the boat was crossed the right way, after the one before it.
  claim @roundings.size == @boat.progress.passed <= @course.gates.size
  claim every gate, index in @roundings {
    index < @moves.size and @course.gates[gate].is_crossed(@moves[index].path(), :right_way)
  }
  claim every gate in 1..@roundings.size { @roundings[gate - 1] < @roundings[gate] }
  // On the legs to and from a buoy that it has rounded, the boat crossed each of its gates the
  // right way more often than the wrong way. So it didn't poke across and go back, or first circle
  // the buoy backward, or circle a rock that only one of them ends at.
  claim every buoy in 0..@course.buoys.size {
    every which: Which {
      @moves.sum(move => earned_at(buoy, which, @course.gates, move.from.progress, move.path()))
        >= credit_for(buoy, which, @boat.progress)
    }
  }

pub fn Track.new(course: Course, tack: Tack) -> Track {
  Track { course, moves: [], boat: Boat.at_start(course, tack), roundings: [] }
}

// Returns false, and changes nothing, if the boat can't carry out the order.
pub fn Track.follow(edit self, order: Order, may_drift: Bool = true) -> Bool {
  claim identical(@course, old @course)
  claim if not result { identical(self, old self) }
  claim if result {
    (old @boat).after(order, @course, (old @boat).weather(@course), may_drift) == @boat
      and @moves.size == (old @moves).size + 1
      and @moves[@moves.size - 1].from == old @boat
      and @moves[@moves.size - 1].order == order
      and every i, move in old @moves { identical(@moves[i], move) }
  }

  weather = @boat.weather(@course)
  next = @boat.after(order, @course, weather, may_drift) else return false
  proof stays_afloat(Segment { from: @boat.at, to: next.at }, @course.land)

  if next.progress.passed > @roundings.size {
    @roundings.push(@moves.size)
  } else {
    @roundings.truncate(next.progress.passed)
  }

  @moves.push(Move { from: @boat, order, to: next, weather })
  @boat = next
  true
}

// Returns the boat just after each buoy that it has rounded, and then at the finish.
pub fn Track.at_gates(self) -> List<Boat> { @roundings.map(index => @moves[index].to) }

pub fn Track.finish_second(self) -> Int? {
  if @boat.has_finished(@course) { @boat.second } else { none }
}

pub fn Track.turns(self) -> List<Move> {
  // Every change of tack is counted, and nothing else.
  claim result.size == @moves.count(move => move.to.tack != move.from.tack)

  @moves.filter(move => move.order is :turn)
}
