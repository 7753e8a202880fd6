// The racing rules' string test, and how a gate has to lie to stand in for it.
import ./geometry { Point, Segment, crossing_touches }
import ./rounding { Buoy, Gate, net_crossings }

part proofs/taut_string

// No two places on a chart are farther apart than this, either way.
pub const largest_chart = 100_000_000

// The rule. A string from the mark before a buoy to the mark after it catches on the buoy if it
// goes at least half a circle around it, the required way. That has to be just when it crosses the
// gate the right way more often than the wrong way.
pub spec fn decides_the_string_test(gate: Gate, previous: Point, buoy: Buoy, next: Point) -> Bool {
  opaque
  every string: List<Segment> {
    if is_string(string, previous, buoy, next) {
      (string.sum(piece => net_crossings(gate, piece)) >= 1)
        == (string.sum(piece => half_circles(piece, previous, buoy)) >= 1)
    }
  }
}

// Whether the pieces join up from one mark to the other, and miss the buoy.
spec fn is_string(string: [Segment], from: Point, buoy: Buoy, to: Point) -> Bool {
  string.size > 0
    and string[0].from == from
    and (every i in 1..string.size { string[i].from == string[i - 1].to })
    and string[string.size - 1].to == to
    and every piece in string { is_piece(piece, buoy) }
}

spec fn is_piece(piece: Segment, buoy: Buoy) -> Bool {
  is_in_reach(piece.from, buoy)
    and is_in_reach(piece.to, buoy)
    and (cross(buoy, piece.from, piece.to) != 0 or dot(buoy, piece.from, piece.to) > 0)
}

spec fn is_in_reach(place: Point, buoy: Buoy) -> Bool {
  (place.x - buoy.at.x).abs() <= largest_chart and (place.y - buoy.at.y).abs() <= largest_chart
}

// The line through the previous mark and the buoy cuts the water in two. A piece that goes from one
// half to the other completes a half circle, or takes one back.
spec fn half_circles(piece: Segment, previous: Point, buoy: Buoy) -> Int {
  if is_in_second_half(piece.from, previous, buoy) == is_in_second_half(piece.to, previous, buoy) {
    return 0
  }

  if cross(buoy, piece.from, piece.to) > 0 { 1 } else { -1 }
}

// Whether the place is half a circle or more around from the previous mark.
spec fn is_in_second_half(place: Point, previous: Point, buoy: Buoy) -> Bool {
  ahead = cross(buoy, previous, place)
  ahead < 0 or (ahead == 0 and dot(buoy, previous, place) < 0)
}

// Positive if the short way around from `a` to `b` is the required way: counterclockwise to port.
spec fn cross(buoy: Buoy, a: Point, b: Point) -> Int {
  counterclockwise = (a.x - buoy.at.x) * (b.y - buoy.at.y) - (a.y - buoy.at.y) * (b.x - buoy.at.x)
  if buoy.side is :port { counterclockwise } else { -counterclockwise }
}

spec fn dot(buoy: Buoy, a: Point, b: Point) -> Int {
  (a.x - buoy.at.x) * (b.x - buoy.at.x) + (a.y - buoy.at.y) * (b.y - buoy.at.y)
}

// Whether a gate from the buoy to `far` will do. It has to reach off the chart, and going around
// from the previous mark, it has to come before the next just if that's half a circle or more away.
pub fn is_well_placed(far: Point, previous: Point, buoy: Buoy, next: Point) -> Bool {
  claim if result {
    decides_the_string_test(buoy.gate_to(far), previous, buoy, next)
  }

  // No string can start or end on the buoy.
  if previous == buoy.at or next == buoy.at { return true }

  is_long = max((far.x - buoy.at.x).abs(), (far.y - buoy.at.y).abs()) > largest_chart
  is_good = is_long
    and not is_past_gate(previous, far, previous, buoy)
    and is_past_gate(next, far, previous, buoy) == is_past_half(next, previous, buoy)
  proof if is_good { a_well_placed_gate_decides(far, previous, buoy, next) }
  is_good
}

// These two go by the angle around the buoy from the previous mark, from 0 up to a full circle.
fn is_past_half(place: Point, previous: Point, buoy: Buoy) -> Bool {
  claim result == is_in_second_half(place, previous, buoy)

  ahead = lead(place, previous, buoy)
  ahead < 0 or (ahead == 0 and geometry.dot(buoy.at, previous, place) < 0)
}

fn is_past_gate(place: Point, far: Point, previous: Point, buoy: Buoy) -> Bool {
  claim result == is_after(place, far, previous, buoy)

  is_past = is_past_half(place, previous, buoy)
  if is_past != is_past_half(far, previous, buoy) { is_past } else { lead(place, far, buoy) >= 0 }
}

// Positive if `place` is less than half a circle farther around the buoy than `other`.
fn lead(place: Point, other: Point, buoy: Buoy) -> Int {
  claim result == cross(buoy, other, place)

  leftward = Segment { from: buoy.at, to: other }.side_of(place)
  if buoy.side is :port { leftward } else { -leftward }
}
