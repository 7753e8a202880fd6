fn is_too_near_origin(from: (Int, Int), to: (Int, Int), room: Room) -> Bool {
  path = Segment { from: Point { x: from.0, y: from.1 }, to: Point { x: to.0, y: to.1 } }
  is_too_near(path, Point { x: 0, y: 0 }, room)
}

test "a path may graze the circle, but not cut it" {
  // This one touches at (300, 400), and both of its ends are well outside.
  expect not is_too_near_origin((700, 100), (-100, 700), 500)
  expect is_too_near_origin((700, 100), (-100, 699), 500)
}

test "a path that points at the buoy only counts as far as it goes" {
  expect not is_too_near_origin((600, 800), (300, 400), 500)
  expect not is_too_near_origin((300, 400), (600, 800), 500)
  expect is_too_near_origin((600, 800), (300, 399), 500)
  expect is_too_near_origin((300, 399), each((600, 800), (300, 399)), 500)
}

test "the longest path and the widest room don't overflow" {
  far = 1_000_000_000
  expect is_too_near_origin((-far, -far), (far, far - 1), 100_000_000)
  expect not is_too_near_origin((-far, -far + 142), (far - 142, far), 100)
}
