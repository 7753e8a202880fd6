// What it means to be afloat, and why a boat that touches no shore stays so.
import ./geometry { Point, Segment, crossing_touches, encloses, is_due_east, outline }

part proofs/land

// The rule: the place is outside every polygon.
pub spec fn is_afloat(place: Point, land: [List<Point>]) -> Bool {
  opaque
  every corners in land { is_outside(place, outline(corners)) }
}

// A line due east from a place that's outside crosses an even number of sides.
spec fn is_outside(place: Point, sides: [Segment]) -> Bool {
  sides.count(side => is_due_east(side, place)) % 2 == 0
}

pub fn is_ashore(place: Point, land: [List<Point>]) -> Bool {
  claim result or is_afloat(place, land)

  land.any(corners => encloses(outline(corners), place))
}
