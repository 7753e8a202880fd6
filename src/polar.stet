// The boat's speed table, which sailors call a polar.
import json { Json }

// No boat, wind or current is faster, and the limit keeps each move within the chart's coordinates.
pub type Knots = F64 where 0.0 <= it <= 200.0, "must be 0 to 200"

// Degrees between the bow and the wind. 0 is directly into it, and 180 is directly away.
pub type Angle = Int where 0 <= it <= 180

// The boat's speed at one angle, in each of the table's winds.
pub data Row is Json { angle: Angle, knots: List<Knots> }

pub table Problem     | message: Str {
  winds_out_of_order  | "the wind speeds must be above 0, and rise"
  angles_out_of_order | "the angles must rise"
  uneven_row          | "each angle needs one speed for each wind speed"
  sails_into_the_wind | "no boat has speed at 0 degrees, directly into the wind"
  never_moves         | "the boat has no speed at any angle"
}

// The rows start with the first that has any speed.
pub type Polar {
  pub readonly winds: List<Knots>,
  pub readonly rows: List<Row>,
  pub readonly closest: Angle,
}
  claim @rows.size > 0 and @closest == @rows[0].angle > 0
  claim every i in 1..@rows.size { @rows[i - 1].angle < @rows[i].angle }
  claim @winds.size > 0 and @winds[0] > 0.0
  claim every i in 1..@winds.size { @winds[i - 1] < @winds[i] }
  claim every row in @rows { row.knots.size == @winds.size }

pub fn Polar.new(winds: [Knots], rows: [Row]) -> Polar {
  // The table is kept as it was given, less any rows at the top that have no speed.
  claim if succeeds {
    dropped = rows.size - result.rows.size
    dropped >= 0
      and identical(result.winds[..], winds)
      and identical(result.rows[..], rows[dropped..])
      and (every row in rows[..dropped] {
        every speed in row.knots { speed == 0.0 }
      })
      and any speed in result.rows[0].knots { speed > 0.0 }
  }

  if winds.is_empty() or not are_rising([0.0] + winds.map(wind => F64(wind))) {
    fail Problem.winds_out_of_order
  }

  if not are_rising(rows.map(row => F64(row.angle))) { fail Problem.angles_out_of_order }
  if rows.any(row => row.knots.size != winds.size) { fail Problem.uneven_row }

  first = rows.find_where(row => row.knots.any(speed => speed > 0.0)) else fail Problem.never_moves
  if rows[first].angle == 0 { fail Problem.sails_into_the_wind }
  Polar { winds, rows: rows[first..], closest: rows[first].angle }
}

fn are_rising(numbers: [F64]) -> Bool {
  claim if result {
    every i in 1..numbers.size { not numbers[i - 1] >= numbers[i] }
  }

  for i in 1..numbers.size {
    if numbers[i - 1] >= numbers[i] { return false }
  }

  true
}

// Returns the boat's speed in knots. Past the last angle or the strongest wind, it stays the same.
pub fn Polar.speed(self, angle: Angle, wind: F64) -> F64 {
  // It isn't interpolated toward 0 degrees, since a boat could then creep almost straight upwind.
  claim if angle < @closest { result == 0.0 }
  claim every i in 1..@rows.size {
    (low, high) = (@rows[i - 1], @rows[i])
    if low.angle <= angle < high.angle {
      share = F64(angle - low.angle) / F64(high.angle - low.angle)
      is_part_way(result, @speed_in(low, wind), @speed_in(high, wind), share)
    }
  }

  claim {
    widest = @rows[@rows.size - 1]
    if angle >= widest.angle { identical(result, @speed_in(widest, wind)) }
  }

  prove every i in 0..@rows.size {
    every j in 0..i { @rows[j].angle < @rows[i].angle }
  }

  if angle < @closest { return 0.0 }
  next = @rows.partition_point(row => row.angle <= angle)
  below = @rows[next - 1]
  above = @rows.get(next) else return @speed_in(below, wind)
  share = F64(angle - below.angle) / F64(above.angle - below.angle)
  mix(@speed_in(below, wind), @speed_in(above, wind), share)
}

spec fn is_part_way(value: F64, from: F64, to: F64, share: F64) -> Bool {
  identical(value, from + (to - from) * share)
}

fn Polar.speed_in(self, row: Row, wind: F64) -> F64 {
  require row.knots.size == @winds.size

  claim if wind < @winds[0] { identical(result, row.knots[0] * wind / @winds[0]) }
  claim every i in 1..@winds.size {
    (low, high) = (@winds[i - 1], @winds[i])
    if low <= wind < high {
      is_part_way(result, row.knots[i - 1], row.knots[i], (wind - low) / (high - low))
    }
  }

  claim if wind >= @winds[@winds.size - 1] { result == row.knots[@winds.size - 1] }

  prove every i in 0..@winds.size {
    every j in 0..i { @winds[j] < @winds[i] }
  }

  next = @winds.partition_point(listed => listed <= wind)
  if next == 0 { return row.knots[0] * wind / @winds[0] }
  if next == @winds.size { return row.knots[next - 1] }
  share = (wind - @winds[next - 1]) / (@winds[next] - @winds[next - 1])
  mix(row.knots[next - 1], row.knots[next], share)
}

fn mix(from: F64, to: F64, share: F64) -> F64 { from + (to - from) * share }

pub fn Polar.top_speed(self) -> F64 {
  var fastest = 0.0
  for row in @rows {
    for speed in row.knots { fastest = max(fastest, speed) }
  }

  fastest
}

// Returns the angle at which the boat gains on the wind fastest.
pub fn Polar.close_hauled(self, wind: F64) -> Angle {
  var best = @closest, best_gain = 0.0
  for angle in @closest..90 {
    gain = @speed(angle, wind) * F64(angle).to_radians().cos()
    if gain > best_gain {
      best = angle
      best_gain = gain
    }
  }

  best
}
