import ./boat { Tack }
import ./geometry { toward }
import ./rounding { Progress }

// Returns both ends of a move that begins at second 100.
fn move_by(offset: Vector, seconds: Int, tack: Tack) -> (Boat, Boat) {
  from = Boat { at: Point { x: 500, y: -700 }, second: 100, tack, progress: Progress {} }
  (from, Boat { ..from, at: from.at.moved(offset), second: 100 + seconds })
}

// No proof knows what `atan2` means, so this sets the rule's formula against a compass.
test "the angle to the wind is the one between their bearings, whatever the current" {
  current = toward(70.0).scale(each(0.0, 9.0))
  tack = each(Tack.all)
  for wind_from in 0..360 by 15 {
    wind = toward(F64(wind_from) + 180.0).scale(8.0)
    for angle in 1..360 {
      heading = wind_from + if tack is :port { angle } else { -angle }
      over_ground = toward(F64(heading)).scale(6.0) + current
      (from, to) = move_by(over_ground.scale(185_200.0 / 60.0), 60, tack)
      expect angle_to_wind(from, to, wind, current) is some(found)
        and found.is_near(F64(angle), 0.01)
    }
  }
}

test "no table allows a way that's directly into the wind" {
  (x, y) = each((0.0, 1.0), (0.0, -1.0), (1.0, 0.0), (-1.0, 0.0), (3.0, -4.0))
  (from, to) = move_by(Vector { x, y }.scale(each(1.0, 1000.0)), 10, each(Tack.all))
  angle = angle_to_wind(from, to, Vector { x: -x, y: -y }, Vector { x: 0.0, y: 0.0 })
  for closest in 1..=180 { expect not is_allowed(angle, closest) }
}

test "a boat is placed evenly along its move" {
  (from, to) = move_by(Vector { x: 900.0, y: -10.0 }, 3, :port)
  expect [100, 101, 102, 103].map(second => place_at(second, from, to)).map(at => (at.x, at.y))
    == [(500, -700), (800, -703), (1100, -707), (1400, -710)]
}
