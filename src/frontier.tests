import ./direct
import ./geometry { encloses, outline }
import ./race
import ./samples { Sample, steady_current, swinging_wind }

// Whether a boat that starts the race could be this many meters east and north within 5 minutes.
fn reaches(sample: Sample, offsets: [(Int, Int)]) -> List<Bool> {
  course = sample.course()
  leg = Leg { boats: Tack.all.map(tack => Boat.at_start(course, tack)), end: 300 }
  loops = Frontier(course, Grid.over(course.chart, 6_000), leg).outlines(300)
  sides = loops.flat_map(corners => outline(corners))
  offsets.map(((x, y)) => encloses(sides, Point {
    x: course.start.x + x * 100,
    y: course.start.y + y * 100,
  }))
}

test "the frontier is far off across the wind, and near straight upwind" {
  // Five minutes take a boat 926 m on a reach. With a turn after two, they take it 509 m
  // upwind and 73 m to the side.
  expect reaches(Sample {}, [(895, 0), (-895, 0), (-73, 480)]) == [true, true, true]
  expect reaches(Sample {}, [(960, 0), (-960, 0), (-73, 560)]) == [false, false, false]
}

test "the current carries the frontier, and it goes on past the finish" {
  sample = Sample { current: steady_current(0, 2), finish: "[[0, 400], [2000, 400]]" }
  expect reaches(sample, [(-73, 790), (-73, 880)]) == [true, false]
}

test "the frontier doesn't pass through a wall" {
  wall = "[[[1300, -1], [1301, -1], [1301, 1500], [1300, 1500]]]"
  expect reaches(Sample { land: wall }, [(260, 0), (310, 0), (500, 0)]) == [true, false, false]
}

test "each leg starts where the boat rounded the last buoy, and ends at the next" {
  course = Sample { buoys: `[{"name": "A", "at": [1500, 900], "side": "port"}]` }.course()
  track = direct.race(course)
  [first, second] = legs_of(track) else panic("not two legs")
  expect first.boats.map(boat => boat.at) == [course.start, course.start]
  expect second.boats == [track.at_gates()[0]] and first.end == second.boats[0].second
  expect second.end == track.finish_second()
}

test "on a small chart, a minute's frontier is one clean loop" {
  pond =
    Sample { start: "[200, 200]", finish: "[[0, 390], [400, 390]]" }.json().replace("2000", "400")
  harbor = course.parse(pond)
  leg = Leg { boats: Tack.all.map(tack => Boat.at_start(harbor, tack)), end: 60 }
  expect Frontier(harbor, grid_for(harbor), leg).outlines(60).size == 1
}

// A close-hauled boat can be on the very edge of what's reachable, which is only known to a cell.
test "a boat is always within a cell of its own frontier" {
  set_time_limit(120s)
  harbor = Sample {
    land: "[[[700, 400], [900, 450], [800, 600]]]",
    buoys: `[{"name": "A", "at": [1000, 800], "side": "port"}, {"name": "B", "at": [500, 500], "side": "port"}]`,
    finish: "[[900, 150], [1100, 150]]",
    current: steady_current(120, 1),
  }.course()

  outcome = race.run(harbor, 6_000) else panic("no route")
  cells = grid_for(harbor)
  track = each(outcome.routed, outcome.direct)
  for leg in legs_of(track) {
    reach = Frontier(harbor, cells, leg)
    for move in track.moves {
      if not leg.boats[0].second + 20 < move.to.second <= leg.end { continue }
      sides = reach.outlines(move.to.second).flat_map(corners => outline(corners))
      near = cells.cell_at(move.to.at).neighborhood()
      expect near.any(cell => encloses(sides, cells.center(cell)))
    }
  }
}

test "the frontier doesn't pass through a header" {
  // Holding north would take a boat 154 m, but the wind heads it at once.
  harbor = Sample { wind: swinging_wind(45, 315), turn_seconds: 60 }.course()
  leg = Leg { boats: [Boat.at_start(harbor, :starboard)], end: 60 }
  sides = Frontier(harbor, grid_for(harbor), leg).outlines(60).flat_map(corners => outline(corners))
  expect encloses(sides, Point { x: harbor.start.x - 12_000, y: harbor.start.y })
  expect not encloses(sides, Point { x: harbor.start.x, y: harbor.start.y + 12_000 })
}
