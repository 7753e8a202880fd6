fn field_of(side: Int, value: fn(Vector) -> F64) -> Field {
  values = List.filled_by(side * side, i => value(vec2(F64(i % side), F64(i / side))))
  Field { columns: side, rows: side, values }
}

const center = vec2(20.0, 20.0)

test "a cone's outline is one circle, and simplifying it keeps the shape" {
  [circle] = field_of(41, place => (place - center).length()).outlines(15.5) else panic("not one")
  expect circle.all(point => (point - center).length().is_near(15.5, 0.02))

  simple = simplified(circle, 0.2)
  expect simple.size * 4 < circle.size
  for i, point in simple {
    expect (point.mix(simple[(i + 1) % simple.size], 0.5) - center).length() > 15.2
  }
}

test "a ring has two outlines, and a field with nothing low has none" {
  ring = field_of(41, place => ((place - center).length() - 10.0).abs())
  expect ring.outlines(3.0).size == 2
  expect ring.outlines(-1.0).is_empty()
}

test "outlines cross each side between a low and a high value once" (is_low: [Bool; 16]) {
  field = field_of(6, place => {
    (x, y) = (place.x.to_int_clamped() - 1, place.y.to_int_clamped() - 1)
    if 0 <= x < 4 and 0 <= y < 4 and is_low[y * 4 + x] { 0.0 } else { 1.0 }
  })

  var sides = 0
  for i in 0..30 {
    sides += [i + 1, i + 6].count(j => field.values[i] != field.values[j])
  }

  loops = field.outlines(0.5)
  expect loops.sum(points => points.size) == sides
  for points in loops {
    for i, point in points {
      expect (point - points[(i + 1) % points.size]).length() <= 1.0
    }
  }
}
