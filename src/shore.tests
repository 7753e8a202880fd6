import ./geometry { Point, outline, toward }

test "every edge of a long shore blocks the way out, and nothing blocks a move inside" {
  center = Point { x: 0, y: 0 }
  island = Shore(outline(List.filled_by(100, i => center.moved(toward(F64(i) * 3.6).scale(1e4)))))
  for bearing in 0..360 {
    direction = toward(F64(bearing))
    inside = center.moved(direction.scale(9_900.0))
    expect island.blocks(Segment { from: inside, to: center.moved(direction.scale(10_100.0)) })
    expect not island.blocks(Segment { from: center, to: inside })
  }
}

test "open water blocks nothing" (path: Segment) { expect not Shore([]).blocks(path) }
