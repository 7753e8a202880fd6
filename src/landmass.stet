// Which polygons make up one piece of land. A piece that reaches the chart's edge is mainland,
// which no boat can circle. The rest are islands, however small.
import ./geometry { Bounds, Point, outline }
import ./shore { Shore }

// `pieces` has, for each polygon, the index of the first one that it's joined to. `mainland` has
// the polygons that reach the chart's edge.
pub type Landmasses { pieces: List<Size>, mainland: List<Size> }

// Whether any land reaches the chart's edge, or beyond.
pub spec fn reaches_the_edge(land: [List<Point>], chart: Bounds) -> Bool {
  any corners in land {
    any corner in corners {
      corner.x <= chart.low.x
        or corner.y <= chart.low.y
        or corner.x >= chart.high.x
        or corner.y >= chart.high.y
    }
  }
}

pub fn Landmasses.new(chart: Bounds, land: [List<Point>]) -> Landmasses {
  claim result.has_mainland() == reaches_the_edge(land, chart)

  var mainland = List<Size>()
  for i, corners in land {
    if not corners.all(corner => is_well_inside(corner, chart)) { mainland.push(i) }
  }

  Landmasses { pieces: pieces_of(land), mainland }
}

fn is_well_inside(corner: Point, chart: Bounds) -> Bool {
  chart.low.x < corner.x < chart.high.x and chart.low.y < corner.y < chart.high.y
}

fn pieces_of(land: [List<Point>]) -> List<Size> {
  coasts = land.map(corners => Coast(corners))
  var pieces = List.filled_by(land.size, i => Size(i))
  for i, coast in coasts {
    for j in 0..i {
      if pieces[i] == pieces[j] or not coast.meets(coasts[j]) { continue }
      (first, other) = (min(pieces[i], pieces[j]), max(pieces[i], pieces[j]))
      for edit piece in pieces {
        if piece == other { piece = first }
      }
    }
  }

  pieces
}

pub fn Landmasses.has_mainland(self) -> Bool { not @mainland.is_empty() }

// Returns every polygon that's part of the mainland, or of the same island as one of these.
pub fn Landmasses.mainland_and(self, polygons: [Size]) -> List<Size> {
  claim result.is_empty() or @has_mainland() or not polygons.is_empty()

  wanted = Set.of((@mainland + polygons).map(polygon => @pieces[polygon]))
  List.filled_by(@pieces.size, i => Size(i)).filter(polygon => wanted.has(@pieces[polygon]))
}

data Coast { shore: Shore, bounds: Bounds }

fn Coast.new(corners: [Point]) -> Coast {
  var bounds = Bounds { low: corners[0], high: corners[0] }
  for corner in corners { bounds = bounds.including(corner) }
  Coast { shore: Shore(outline(corners)), bounds }
}

fn Coast.meets(self, other: Coast) -> Bool {
  @bounds.overlaps(other.bounds) and @shore.edges.any(edge => other.shore.blocks(edge))
}
