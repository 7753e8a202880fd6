import ./samples { Sample, steady_current, steady_wind }

fn drawn(kind: Kind, sample: Sample) -> Arrows? {
  course = sample.course()
  of(kind, course, View.of(course), Timeline { race_seconds: 600, play_seconds: 16 })
}

test "arrows point the way that the air or the water goes" {
  sample = Sample { wind: steady_wind(270, 10), current: steady_current(45, 2) }
  (kind, bearing, knots) = each((Kind.wind, 90, 10.0), (Kind.current, 45, 2.0))
  field = drawn(kind, sample) else panic("no arrows")
  expect field.full_knots.is_near(knots, 1e-9) and field.drawing.size == 144
  expect field.drawing.all(it => it.text().contains("rotate({bearing})"))
}

test "an arrow swings the short way as the wind shifts through north" {
  wind = `[{"readings": [{"minute": 0, "from": 350, "knots": 9}, {"minute": 10, "from": 10, "knots": 9}]}]`
  field = drawn(:wind, Sample { wind }) else panic("no arrows")
  expect field.drawing[0].text().contains("values='170;170;190;190' keyTimes='0;0;0.8;1'")
}

test "still water and land have no arrows" {
  expect drawn(:current, Sample {}) is none
  west = "[[[0, 0], [990, 0], [990, 2000], [0, 2000]]]"
  expect drawn(:wind, Sample { land: west })?.drawing.size == 72
}
