// Traces the outlines of the low parts of a field of numbers, by marching squares.
import vectors { vec2 }
import ./geometry { Vector }

// The values are in rows. Those on the border have to be above any level that's traced.
pub data Field { columns: Int, rows: Int, values: List<F64> } where values.size == columns * rows

// A side of a square joins two neighboring values. It's named by their indexes, the low value
// first.
type Side = (Int, Int)

// Returns closed loops, in columns and rows, around the values that are at most `level`.
pub fn Field.outlines(self, level: F64) -> List<List<Vector>> {
  var leads_to = Map<Side, Side>()
  for row in 0..@rows - 1 {
    for column in 0..@columns - 1 { @join_sides(row * @columns + column, level, edit leads_to) }
  }

  var loops = List<List<Vector>>()
  while not leads_to.is_empty() {
    var side = leads_to.key_at(0), points = List<Vector>()
    while leads_to.swap_remove(side) is some(next) {
      points.push(@crossing(side, level))
      side = next
    }

    loops.push(points)
  }

  loops
}

// Goes around one square, and joins each side where it enters the low part to the last one where it
// left, which keeps low values that meet at a corner in one loop. The square next door goes along a
// shared side the other way, so the pieces chain up.
fn Field.join_sides(self, first: Int, level: F64, edit leads_to: Map<Side, Side>) {
  corners = [first, first + 1, first + 1 + @columns, first + @columns]
  for entry in 0..4 {
    (outside, inside) = (corners[entry], corners[(entry + 1) % 4])
    if @values[outside] <= level or @values[inside] > level { continue }
    var high = entry
    while @values[corners[(high + 3) % 4]] > level { high = (high + 3) % 4 }
    leads_to[(inside, outside)] = (corners[(high + 3) % 4], corners[high])
  }
}

fn Field.crossing(self, side: Side, level: F64) -> Vector {
  (low, high) = side
  @place(low).mix(@place(high), (level - @values[low]) / (@values[high] - @values[low]))
}

fn Field.place(self, index: Int) -> Vector { vec2(F64(index % @columns), F64(index / @columns)) }

// Leaves out each point that's within `tolerance` of a straight line between the ones that are
// kept.
pub fn simplified(points: [Vector], tolerance: F64) -> List<Vector> {
  var kept = List<Vector>(), from = 0
  while from < points.size {
    kept.push(points[from])
    var to = from + 1
    while to + 1 < points.size and is_straight(points[from..=to + 1], tolerance) { to += 1 }
    from = to
  }

  kept
}

fn is_straight(points: [Vector], tolerance: F64) -> Bool {
  chord = points[points.size - 1] - points[0]
  points.all(point => {
    offset = point - points[0]
    chord.cross(offset).abs() <= tolerance * chord.length()
      and offset.length_squared() <= chord.length_squared()
  })
}
