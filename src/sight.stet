// How far a buoy can see along its gate, before land is in the way. A shore can meet the gate
// between two whole centimeters, so this keeps the shore's edges and not a shorter line.
import ./geometry { Point, Segment, Share }

part proofs/sight

// `edges` are those that touch the line.
pub data Sight { buoy: Point, edges: List<Segment> }

pub fn Sight.along(line: Segment, buoy: Point, shore: [Segment]) -> Sight {
  claim every path: Segment {
    result.is_hidden(line, path) == any edge in shore { lies_between(edge, buoy, line, path) }
  }

  Sight { buoy, edges: shore.filter(edge => line.touches(edge)) }
}

// Whether there's land between the buoy and the place where the path crosses the line.
pub fn Sight.is_hidden(self, line: Segment, path: Segment) -> Bool {
  @edges.any(edge => hides(edge, @buoy, line, path))
}

// The rule: the edge meets the line, and does so on the buoy's side of the path.
pub spec fn lies_between(edge: Segment, buoy: Point, line: Segment, path: Segment) -> Bool {
  opaque
  line.touches(edge) and any share: Share {
    side_at(share, edge, line) == 0 and side_at(share, edge, path) * path.side_of(buoy) > 0
  }
}

// Says which side of a line the place is on that's this far along the edge.
spec fn side_at(share: Share, edge: Segment, line: Segment) -> Int {
  line.side_of(edge.from) * (share.whole - share.part) + line.side_of(edge.to) * share.part
}

fn hides(edge: Segment, buoy: Point, line: Segment, path: Segment) -> Bool {
  claim if line.touches(edge) { result == lies_between(edge, buoy, line, path) }

  proof where_they_meet(edge, buoy, line, path)

  // These are above 0 on the buoy's side of the path.
  near = path.side_of(buoy)
  if near == 0 { return false }
  (p, q) = (path.side_of(edge.from), path.side_of(edge.to))
  (from, to) = if near > 0 { (p, q) } else { (-p, -q) }

  // The farther one end is from the line, the nearer to the other end they meet.
  (from_off, to_off) = (line.side_of(edge.from).abs(), line.side_of(edge.to).abs())
  if from_off == 0 and to_off == 0 { return from > 0 or to > 0 }
  i128(from) * i128(to_off) + i128(to) * i128(from_off) > 0
}
