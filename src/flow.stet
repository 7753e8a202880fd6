// A wind or a current, which changes with both place and time.
import vectors { Vec2 }
import ./geometry { Point, Vector }

// The velocity is in knots, and points the way that the air or the water is going.
pub data Reading { second: Int, velocity: Vector }

pub data Station { at: Point, readings: List<Reading> } where are_in_order(readings)

// Whether there's at least one reading, and each is later than the one before.
pub fn are_in_order(readings: [Reading]) -> Bool {
  for i in 1..readings.size {
    if readings[i - 1].second >= readings[i].second { return false }
  }

  not readings.is_empty()
}

// With no stations, nothing flows.
pub data Flow { stations: List<Station> }

// The first reading holds before its time, and the last one holds after.
fn Station.velocity(self, second: Int) -> Vector {
  next = @readings.partition_point(reading => reading.second <= second)
  if next == 0 { return @readings[0].velocity }
  before = @readings[next - 1]
  after = @readings.get(next) else return before.velocity
  before.velocity.mix(
    after.velocity,
    F64(second - before.second) / F64(after.second - before.second),
  )
}

// Blends the stations by the inverse fourth power of distance. With the usual square, a tide race
// in one channel would be felt all over the harbor.
pub fn Flow.velocity(self, place: Point, second: Int) -> Vector {
  if @stations.is_empty() { return Vec2.zero() }
  var total: Vector = Vec2.zero(), total_weight = 0.0
  for station in @stations {
    squared = place.vector_to(station.at).length_squared() + 1.0
    weight = 1.0 / (squared * squared)
    total += station.velocity(second).scale(weight)
    total_weight += weight
  }

  total.scale(1.0 / total_weight)
}
