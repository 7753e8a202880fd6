// Which polygons make up one piece of land. A piece that reaches the chart's edge is mainland,
// which no boat can circle. The rest are islands, however small.
import ./geometry { Bounds, Point, outline }
import ./shore { Shore }

// `pieces` has, for each polygon, the index of the first one that it's joined to. `mainland` has
// the polygons that reach the chart's edge.
pub type Landmasses { pieces: List<Size>, mainland: List<Size> }

pub fn Landmasses.new(chart: Bounds, land: [List<Point>]) -> Landmasses {
  coasts = land.map(corners => Coast(corners))
  var pieces = List.filled_by(land.size, i => Size(i)), mainland = List<Size>()
  for i, coast in coasts {
    if not coast.is_well_inside(chart) { mainland.push(i) }
    for j in 0..i {
      if pieces[i] == pieces[j] or not coast.meets(coasts[j]) { continue }
      (first, other) = (min(pieces[i], pieces[j]), max(pieces[i], pieces[j]))
      for edit piece in pieces {
        if piece == other { piece = first }
      }
    }
  }

  Landmasses { pieces, mainland }
}

// Returns every polygon that's part of the mainland, or of the same island as one of these.
pub fn Landmasses.mainland_and(self, polygons: [Size]) -> List<Size> {
  wanted = Set.of((@mainland + polygons).map(polygon => @pieces[polygon]))
  List.filled_by(@pieces.size, i => Size(i)).filter(polygon => wanted.has(@pieces[polygon]))
}

data Coast { shore: Shore, bounds: Bounds }

fn Coast.new(corners: [Point]) -> Coast {
  var bounds = Bounds { low: corners[0], high: corners[0] }
  for corner in corners { bounds = bounds.including(corner) }
  Coast { shore: Shore(outline(corners)), bounds }
}

fn Coast.is_well_inside(self, chart: Bounds) -> Bool {
  chart.low.x < @bounds.low.x
    and chart.low.y < @bounds.low.y
    and @bounds.high.x < chart.high.x
    and @bounds.high.y < chart.high.y
}

fn Coast.meets(self, other: Coast) -> Bool {
  @bounds.overlaps(other.bounds) and @shore.edges.any(edge => other.shore.blocks(edge))
}
