// Decides when a boat has rounded a buoy, or finished.
//
// A gate is a line from a buoy, away from the inside of the turn, to the first shore or off the
// chart. A boat has to cross it the right way more often than the wrong way. So it's no use to poke
// past the buoy and come back, or to circle it backward.
import json { Json }
import ./geometry { Point, Segment, Vector, bearing_of, toward }
import ./sight { Sight, lies_between }
import ./taut_string { decides_the_string_test, is_well_placed }
import ./waters { Waters, Way }

// A gate has to reach from any buoy to beyond the corner of the largest chart.
const gate_length = 200_000_000.0

// The side of the boat that a buoy has to be on. Port is the left.
pub type Side is Json = port | starboard

pub data Buoy { name: Text, at: Point, side: Side }

// The right way across a gate is from the line's right to its left. With a `sight`, only the part
// of the line that's in sight of the buoy counts.
pub data Gate { line: Segment, sight: Sight? = none }

pub type Crossing = missed | right_way | wrong_way

// A boat that's exactly on the line has crossed it. It's inlined, since each move tries four gates.
pub inline fn Gate.crossing(self, path: Segment) -> Crossing {
  starts_over = @line.side_of(path.from) >= 0
  ends_over = @line.side_of(path.to) >= 0
  if starts_over == ends_over or not @line.touches(path) { return :missed }
  if @sight is some(sight) and sight.is_hidden(@line, path) { return :missed }
  if ends_over { :right_way } else { :wrong_way }
}

// A buoy has two gates, and is rounded once a boat has crossed both. The inner one ends at any
// land, so the boat has to pass between that and the buoy. But it could cross that one by circling
// a rock. So the outer one lies where it would without the islands that have no say in the course.
pub data Gateway { inner: Gate, outer: Gate }

pub type Which = inner | outer

pub fn Gateway.of_line(line: Segment) -> Gateway {
  Gateway { inner: Gate { line }, outer: Gate { line } }
}

pub fn Gateway.gate(self, which: Which) -> read Gate {
  if which is :inner { @inner } else { @outer }
}

// Whether the path crosses either gate this way.
pub fn Gateway.is_crossed(self, path: Segment, way: Crossing) -> Bool {
  @inner.crossing(path) == way or @outer.crossing(path) == way
}

// A crossing the wrong way cancels one the right way.
pub spec fn net_crossings(gate: Gate, path: Segment) -> Int {
  match gate.crossing(path) {
    :missed => 0
    :right_way => 1
    :wrong_way => -1
  }
}

// Whoever crosses the gate the right way has the buoy on the required side.
pub spec fn is_gate_of(buoy: Buoy, gate: Gate) -> Bool {
  every path: Segment {
    if gate.crossing(path) is :right_way {
      match buoy.side {
        :port => path.side_of(buoy.at) >= 0
        :starboard => path.side_of(buoy.at) <= 0
      }
    }
  }
}

// Returns the gate of a buoy that the course reaches from `previous`, and leaves for `next`. It
// runs straight out from the turn, or else through a `corner` that's within 45 degrees of that.
pub fn Buoy.gate(self, previous: Point, next: Point, corner: Point? = none) -> Gate {
  claim is_gate_of(self, result)
  claim decides_the_string_test(result, previous, self, next)

  // A whole number of steps goes exactly through the corner.
  far = @at.moved(match corner {
    some(through) => @at.vector_to(through).scale((gate_length / @at.distance_to(through)).ceil())
    none => @outward(previous, next).scale(gate_length)
  })

  // No proof can follow the bearings, so whole numbers check where they led.
  if not is_well_placed(far, previous, self, next) { panic("a gate is in the wrong place") }
  @gate_to(far)
}

fn Buoy.outward(self, previous: Point, next: Point) -> Vector {
  approach = bearing_of(previous.vector_to(@at))
  half_turn = @turn(previous, next) / 2.0
  match @side {
    :port => toward(approach + 90.0 - half_turn)
    :starboard => toward(approach - 90.0 + half_turn)
  }
}

pub fn Buoy.gate_to(self, far: Point) -> Gate {
  claim is_gate_of(self, result)

  match @side {
    :port => Gate { line: Segment { from: @at, to: far } }
    :starboard => Gate { line: Segment { from: far, to: @at } }
  }
}

// Returns how far a boat turns toward the buoy as it rounds, from 0 to 360 degrees. Whole numbers
// decide the direction, since a rounding error on a straight course would add a full loop.
fn Buoy.turn(self, previous: Point, next: Point) -> F64 {
  leftward = Segment { from: previous, to: @at }.side_of(next)
  onward = previous.vector_to(@at).dot(@at.vector_to(next))
  bend = F64(leftward.abs()).atan2(onward).to_degrees()
  bends_away = if @side is :port { leftward < 0 } else { leftward > 0 }
  if bends_away { 360.0 - bend } else { bend }
}

// The course comes straight to a buoy from `previous`, and leaves straight for `next`. Each is a
// mark, or a corner of land that's on the shortest way by water to one. The rest of those two ways
// is in `detours`. `land` has the indexes of the polygons that have a say in how a boat goes
// around.
pub data Bend { previous: Point, next: Point, detours: List<Segment> = [], land: List<Size> = [] }

// Returns how the course bends at each buoy. Of ways that are equally short, it takes those that
// ask for the least turn.
pub fn bends(start: Point, buoys: [Buoy], finish: Segment, waters: Waters) -> List<Bend> {
  claim are_bends_of(result, start, buoys, finish, waters.shore.edges, waters.masses.has_mainland())

  List.filled_by(buoys.size, i => {
    at = buoys[i].at
    ways_in = waters.shortest_ways(if i == 0 { start } else { buoys[i - 1].at }, at)
    next = buoys.get(i + 1)?.at else waters.end_of_way(at, finish)
    buoys[i].least_bend(ways_in, waters.shortest_ways(next, at), waters)
  })
}

fn Buoy.least_bend(self, ways_in: [Way], ways_out: [Way], waters: Waters) -> Bend {
  claim any way in ways_in { way.last == result.previous }
  claim any way in ways_out { way.last == result.next }
  claim result.land.is_empty()
    or waters.masses.has_mainland()
    or (any way in ways_in { way != Way { last: way.last } })
    or (any way in ways_out { way != Way { last: way.last } })

  (way_in, way_out) = ways_in
      .flat_map(first => ways_out.map(second => (first, second)))
      .min_by(((first, second)) => @turn(first.last, second.last))
    else panic("there's always a way")
  (previous, next, detours) = (way_in.last, way_out.last, way_in.detour + way_out.detour)
  touched = way_in.touched + way_out.touched
  land = waters.land_that_counts(@at, @outward(previous, next), detours, touched)
  Bend { previous, next, detours, land }
}

// Land only changes the bend at a buoy if it lies across a leg. If none does, no island has a say.
pub spec fn are_bends_of(
  bends: [Bend],
  start: Point,
  buoys: [Buoy],
  finish: Segment,
  shore: [Segment],
  has_mainland: Bool,
) -> Bool {
  bends.size == buoys.size and every i, bend in bends {
    previous = if i == 0 { start } else { buoys[i - 1].at }
    next = if i == buoys.size - 1 { finish.middle() } else { buoys[i + 1].at }
    is_blocked_before = is_land_between(previous, buoys[i].at, shore)
    is_blocked_after = is_land_between(next, buoys[i].at, shore)
    (bend.previous == previous or is_blocked_before)
      and (bend.next == next or is_blocked_after)
      and (bend.land.is_empty() or has_mainland or is_blocked_before or is_blocked_after)
  }
}

spec fn is_land_between(from: Point, to: Point, shore: [Segment]) -> Bool {
  any edge in shore { edge.touches(Segment { from, to }) }
}

pub spec fn are_gates_of(
  gates: [Gateway],
  start: Point,
  buoys: [Buoy],
  bends: [Bend],
  finish: Segment,
  shore: [Segment],
) -> Bool {
  gates.size == buoys.size + 1
    and bends.size == buoys.size
    and (every i in 0..buoys.size { is_gateway_at(buoys[i], bends[i], gates[i], shore) })
    and is_finish_gate(gates[buoys.size].inner, buoys.last()?.at else start, finish)
    and gates[buoys.size].outer == gates[buoys.size].inner
}

spec fn is_gateway_at(buoy: Buoy, bend: Bend, gates: Gateway, shore: [Segment]) -> Bool {
  is_gate_at(buoy, bend, gates.inner)
    and is_gate_at(buoy, bend, gates.outer)
    and ends_at_the_shore(gates.inner, buoy, shore)
    and (not bend.land.is_empty() or is_unbroken(gates.outer))
}

spec fn is_gate_at(buoy: Buoy, bend: Bend, gate: Gate) -> Bool {
  is_gate_of(buoy, gate)
    and decides_the_string_test(Gate { line: gate.line }, bend.previous, buoy, bend.next)
}

// Whoever crosses the gate has only water between it and the buoy. And whoever crosses its line has
// crossed the gate, unless it's past an edge of land that lies on that line.
spec fn ends_at_the_shore(gate: Gate, buoy: Buoy, shore: [Segment]) -> Bool {
  every path: Segment {
    if gate.crossing(path) is :missed {
      Gate { line: gate.line }.crossing(path) is :missed
        or any edge in shore { lies_between(edge, buoy.at, gate.line, path) }
    } else {
      every edge in shore { not lies_between(edge, buoy.at, gate.line, path) }
    }
  }
}

// No rock hides any of the gate's line.
spec fn is_unbroken(gate: Gate) -> Bool {
  every path: Segment {
    gate.crossing(path) == Gate { line: gate.line }.crossing(path)
  }
}

// It's the finish line, whose right way leads away from the last mark.
spec fn is_finish_gate(gate: Gate, last_mark: Point, finish: Segment) -> Bool {
  is_reversed = gate.line.from == finish.to and gate.line.to == finish.from
  (gate.line == finish or is_reversed) and gate.line.side_of(last_mark) <= 0
}

fn Buoy.gate_in_the_water(self, bend: Bend, corner: Point?, shore: [Segment]) -> Gate {
  claim is_gate_at(self, bend, result) and ends_at_the_shore(result, self, shore)

  line = @gate(bend.previous, bend.next, corner).line
  Gate { line, sight: Sight.along(line, @at, shore) }
}

// A gate only turns toward a corner of land if that doesn't take it across the course itself, or
// across one of its `neighbors`. A boat that rounded out there would be past the other buoy too.
fn Buoy.gateway(self, bend: Bend, waters: Waters, neighbors: [Gate]) -> Gateway {
  claim is_gateway_at(self, bend, result, waters.shore.edges)

  fences = neighbors + bend.detours.map(line => Gate { line })
  (all, counted) = (waters.shore.edges, waters.edges_of(bend.land))
  Gateway {
    inner: @gate_in_the_water(bend, @corner_behind(bend, waters, all, fences), all),
    outer: @gate_in_the_water(bend, @corner_behind(bend, waters, counted, fences), counted),
  }
}

fn Buoy.corner_behind(
  self,
  bend: Bend,
  waters: Waters,
  shore: [Segment],
  fences: [Gate],
) -> Point? {
  waters.corners_behind(@at, @outward(bend.previous, bend.next), shore)
    .filter(
      corner => fences.all(fence => fence.crossing(Segment { from: @at, to: corner }) is :missed)
    )
    .min_by(corner => @at.distance_to(corner))
}

// Returns each buoy's gates, and then the finish, which is crossed coming from the last buoy.
pub fn gates(
  start: Point,
  buoys: [Buoy],
  bends: [Bend],
  finish: Segment,
  waters: Waters,
) -> List<Gateway> {
  require bends.size == buoys.size

  claim are_gates_of(result, start, buoys, bends, finish, waters.shore.edges)

  var all = List<Gateway>(), previous = start
  for i, buoy in buoys {
    invariant all.size == i and previous == (buoys[..i].last()?.at else start)

    // The next buoy's gates may have to run straight out, so this one keeps clear of that line.
    var neighbors = List<Gate>()
    if all.last() is some(last) { neighbors.extend([last.inner, last.outer]) }
    if buoys.get(i + 1) is some(next) {
      neighbors.push(next.gate_in_the_water(bends[i + 1], none, waters.edges_of(bends[i + 1].land)))
    }

    all.push(buoy.gateway(bends[i], waters, neighbors))
    previous = buoy.at
  }

  reversed = Segment { from: finish.to, to: finish.from }
  all.push(Gateway.of_line(if finish.side_of(previous) < 0 { finish } else { reversed }))
  all
}

// How many more times a gate has been crossed the right way than the wrong way. Once is enough.
pub type Count = i32 where it <= 1

fn Gate.count_after(self, path: Segment, count: Count) -> Count {
  match @crossing(path) {
    :missed => count
    :right_way => min(count + 1, 1)
    :wrong_way => count - 1
  }
}

// `passed` counts the gateways behind the boat. The other two are its counts at the next one.
pub data Progress { passed: Size = 0, inner: Count = 0, outer: Count = 0 }
  where inner < 1 or outer < 1

pub fn Progress.count(self, which: Which) -> Count {
  if which is :inner { @inner } else { @outer }
}

// Returns the times that it went the wrong way around the next buoy, which it has to undo first.
pub fn Progress.to_unwind(self) -> Size { -Int(min(min(@inner, @outer), 0)) }

// Land can force a boat to go behind a buoy the wrong way once. A search that let it go on circling
// would never run out of places to try. A plan's points may have led it around some times already.
pub fn Progress.is_worth_exploring(self, led_astray: Size = 0) -> Bool {
  @to_unwind() <= led_astray + 1
}

// How many net crossings of one of a buoy's gates this much progress stands for.
pub spec fn credit_for(buoy: Int, which: Which, progress: Progress) -> Int {
  if progress.passed > buoy {
    1
  } else if progress.passed == buoy {
    progress.count(which)
  } else {
    0
  }
}

// The crossings that count for a buoy are those on the leg to it, and on the leg from it.
pub spec fn earned_at(
  buoy: Int,
  which: Which,
  gates: [Gateway],
  progress: Progress,
  path: Segment,
) -> Int {
  if 0 <= buoy < gates.size and buoy <= progress.passed <= buoy + 1 {
    net_crossings(gates[buoy].gate(which), path)
  } else {
    0
  }
}

// No gate is credited with more crossings than the move made.
pub spec fn is_earned(before: Progress, path: Segment, after: Progress, gates: [Gateway]) -> Bool {
  every buoy in 0..gates.size - 1 {
    every which: Which {
      credit_for(buoy, which, after)
        <= credit_for(buoy, which, before) + earned_at(buoy, which, gates, before, path)
    }
  }
}

// Returns a boat's progress after a straight move. It's none if the move mixes up two gateways,
// since the answer would depend on which came first. Shorter moves can take them one at a time.
pub fn Progress.after(self, path: Segment, gates: [Gateway]) -> Progress? {
  require @passed < gates.size

  // Gateways are passed one at a time, and only by crossing the next one the right way.
  claim if result is some(next) and next.passed > @passed {
    next.passed == @passed + 1 and gates[@passed].is_crossed(path, :right_way) and @to_unwind() == 0
  }

  // Going back across either of the last gates takes that rounding away.
  claim if result is some(next)
      and @passed > 0
      and gates[@passed - 1].is_crossed(path, :wrong_way) {
    next.passed == @passed - 1
  }

  claim if result is some(next) { is_earned(self, path, next, gates) }

  if @passed > 0 and gates[@passed - 1].is_crossed(path, :wrong_way) {
    if is_met(gates, @passed, path) or @to_unwind() > 0 or is_met(gates, @passed - 2, path) {
      return none
    }

    last = gates[@passed - 1]
    (inner, outer) = (last.inner.count_after(path, 1), last.outer.count_after(path, 1))
    return Progress { passed: @passed - 1, inner, outer }
  }

  ahead = gates[@passed]
  (inner, outer) = (ahead.inner.count_after(path, @inner), ahead.outer.count_after(path, @outer))
  if inner == 1 and outer == 1 {
    return if is_met(gates, @passed + 1, path) { none } else { Progress { passed: @passed + 1 } }
  }

  is_finish = @passed == gates.size - 1
  if is_finish { self } else { Progress { passed: @passed, inner, outer } }
}

fn is_met(gates: [Gateway], index: Int, path: Segment) -> Bool {
  gateway = gates.get(index) else return false
  gateway.inner.crossing(path) is not :missed or gateway.outer.crossing(path) is not :missed
}
