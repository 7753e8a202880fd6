import random
import ./course { Course }
import ./geometry { Bounds }
import ./laps { goes_around }
import ./referee { catches }
import ./samples {
  Sample, bay, behind_a_wall, buoy_at, cove, drawn_piers, drawn_rocks, drawn_slalom, rectangle,
  rock_behind_the_top,
}
import ./shore { Shore }

fn point(place: (Int, Int)) -> Point { Point { x: place.0, y: place.1 } }

// The course starts at (0, 0), and has one buoy at (0, 100).
fn gates_to(side: Side, finish_from: (Int, Int), finish_to: (Int, Int)) -> List<Gateway> {
  buoy = Buoy { name: "A", at: point((0, 100)), side }
  finish = Segment { from: point(finish_from), to: point(finish_to) }
  bend = Bend { previous: point((0, 0)), next: finish.middle() }
  chart = Bounds { low: point((-300, -300)), high: point((300, 300)) }
  gates(bend.previous, [buoy], [bend], finish, Waters(chart, [], Shore([])))
}

fn out_and_back(side: Side) -> List<Gateway> { gates_to(side, (-50, -10), (50, -10)) }

// Sails from the start through these places, and returns how many gates were passed.
fn passed(course_gates: [Gateway], places: [(Int, Int)]) -> Int? {
  var progress = Progress {}, from = point((0, 0))
  for place in places {
    progress = try progress.after(Segment { from, to: point(place) }, course_gates)
    from = point(place)
  }

  progress.passed
}

test "a buoy counts only on its required side" {
  counterclockwise = [(10, 110), (-10, 110), (0, -20)]
  clockwise = [(-10, 110), (10, 110), (0, -20)]
  expect passed(out_and_back(:port), counterclockwise) == 2
  expect passed(out_and_back(:port), clockwise) == 0
  expect passed(out_and_back(:starboard), clockwise) == 2
  expect passed(out_and_back(:starboard), counterclockwise) == 0
}

test "turning short of the buoy, or going back the same way, isn't rounding it" {
  expect passed(out_and_back(:port), [(10, 90), (-10, 90), (0, -20)]) == 0
  expect passed(out_and_back(:port), [(10, 110), (-10, 110), (10, 110), (0, -20)]) == 0
}

test "a wrong rounding has to be unwound before a right one counts" {
  unwound = [(-10, 110), (10, 110), (-10, 110), (-10, 90)]
  expect passed(out_and_back(:port), unwound + [(0, -20)]) == 0
  expect passed(out_and_back(:port), unwound + [(10, 90), (10, 110), (-10, 110), (0, -20)]) == 2
}

test "a buoy on a straight course only has to be passed" {
  straight = gates_to(:port, (-50, 200), (50, 200))
  expect passed(straight, [(10, 110), (0, 210)]) == 2
  expect passed(straight, [(-10, 110), (0, 210)]) == 0
}

test "a buoy on the outside of a bend takes a loop" {
  bend = gates_to(:port, (100, 150), (100, 250))
  expect passed(bend, [(10, 110), (110, 200)]) == 0
  expect passed(bend, [(10, 110), (-10, 110), (-10, 90), (10, 90), (110, 200)]) == 2
}

test "the finish counts between its ends, and from the last buoy's side" {
  finish = each(out_and_back(:port), gates_to(:port, (50, -10), (-50, -10)))
  around_the_end = [(10, 110), (-10, 110), (-70, -20), (0, -20), (0, 0)]
  expect passed(finish, around_the_end) == 1
  expect passed(finish, around_the_end + [(0, -10)]) == 2
}

test "a move across two gates at once has to be split" {
  straight = gates_to(:port, (-50, 200), (50, 200))
  expect passed(straight, [(10, 210)]) is none
}

test "a gate ends at the first shore, however thin, and whichever way its edges run" {
  corners = each(
    [(-30, 120), (30, 121), (-30, 121)],
    [(0, 120), (30, 120), (30, 121)],
    [(0, 120), (0, 121), (0, 120)],
  ).map(point)

  shore = geometry.outline(each(corners, corners.reversed()))
  buoy = Buoy { name: "A", at: point((0, 100)), side: each(Side.all) }
  gate =
    buoy.gate_in_the_water(Bend { previous: point((0, 0)), next: point((0, -10)) }, none, shore)
  expect gate.crossing(Segment { from: point((-10, 119)), to: point((10, 120)) }) is not :missed
  expect gate.crossing(Segment { from: point((-10, 122)), to: point((10, 122)) }) is :missed
}

// Sails the beat and run through these places, in meters, and returns how many gates were passed.
// The buoy is at (600, 800), and the rock is 100 m northwest of it.
fn passed_by_the_rock(meters: [(Int, Int)]) -> Int? {
  harbor = rock_behind_the_top().course()
  var progress = Progress {}, from = harbor.start
  for (x, y) in meters {
    path = Segment { from, to: point((x * 100, y * 100)) }
    if not harbor.is_clear(path) { panic("something is in the way") }
    progress = try progress.after(path, harbor.gates)
    from = path.to
  }

  progress.passed
}

test "a boat has to go around the buoy, and between it and the rock, and neither is enough" {
  expect passed_by_the_rock([(650, 850), (500, 850), (600, 50)]) == 2
  expect passed_by_the_rock([(650, 950), (450, 950), (600, 50)]) == 0
  expect passed_by_the_rock([(450, 950), (580, 950), (550, 800), (600, 50)]) == 0
}

test "circling the rock as well doesn't spoil a rounding, but going back behind it does" {
  expect passed_by_the_rock(
    [(450, 950), (580, 950), (550, 800)] + [(600, 700), (650, 850), (500, 850)]
  ) == 1
  rounded = [(650, 850), (450, 850)]
  expect passed_by_the_rock(rounded + [(450, 950), (580, 950), (450, 950), (600, 50)]) == 2
  expect passed_by_the_rock(rounded + [(450, 950), (700, 950), (600, 50)]) == 0
  expect passed_by_the_rock(rounded + [(450, 950), (700, 950), (450, 950), (600, 50)]) == 2
}

// Returns the places that the course comes to its first buoy from and leaves for, in meters.
fn bend_in(sample: Sample) -> List<(Int, Int)> {
  bend = sample.course().bends[0]
  [bend.previous, bend.next].map(place => (place.x / 100, place.y / 100))
}

test "the course bends as the shortest way by water does" {
  expect bend_in(cove(each(Side.all))) == [(300, 200), (700, 500)]
  expect bend_in(bay(each(999, 1001))) == [(500, 700), (500, 1300)]
}

// The start, the buoy and the finish are in line, at x = 1000.
fn straight_past(land: Str, side: Side) -> Sample {
  Sample { land: "[{land}]", buoys: "[{buoy_at(1000, 1000, side)}]" }
}

test "it takes the shorter way around an island, or of two that tie, the one with less turn" {
  expect bend_in(straight_past(rectangle(949, 600, 1050, 700), each(Side.all)))[0] == (1050, 700)
  expect bend_in(straight_past(rectangle(950, 600, 1050, 700), :port))[0] == (950, 700)
  expect bend_in(straight_past(rectangle(950, 600, 1050, 700), :starboard))[0] == (1050, 700)
}

test "a shore that only grazes a straight course doesn't bend it" {
  wall = each(rectangle(1000, 600, 1050, 700), rectangle(950, 600, 1000, 700))
  expect bend_in(straight_past(wall, each(Side.all)))[0].0 == 1000
}

test "there's no way between lands that meet, or between land and the chart's edge that it's on" {
  walls = "{rectangle(0, 600, 1000, 700)}, {rectangle(1000, each(600, 700), 1900, 800)}"
  expect bend_in(straight_past(walls, :port))[0] == (1900, 800)
}

test "the way is straight where no water leads" {
  expect bend_in(straight_past(rectangle(0, 600, 2000, 700), :port)) == [(1000, 200), (1000, 1700)]
}

test "if the finish line's middle is ashore, the way leads to the water that's nearest to it" {
  expect bend_in(Sample { ..cove(:port), finish: "[[1100, 200], [1400, 100]]" })[1] == (700, 500)
}

// Returns the indexes of the polygons that have a say at the buoy. Its gate runs about east.
fn land_that_counts(land: [Text]) -> List<Size> {
  straight_past(land.join(", "), :port).course().bends[0].land
}

test "the mainland counts at a buoy, and so does an island that the way touches, but no other" {
  (rock, pier) = (rectangle(1100, 990, 1110, 1010), rectangle(1500, 100, 2000, 110))
  (on_the_way_in, on_the_way_out) =
    (rectangle(900, 600, 1010, 610), rectangle(990, 1300, 1100, 1310))
  expect land_that_counts([rock]) == []
  expect land_that_counts([rock, pier]) == [1]
  expect land_that_counts([on_the_way_in, rock, on_the_way_out]) == [0, 2]

  // The way turns at this one before it comes in sight of the buoy.
  expect land_that_counts([
    rectangle(500, 400, 1200, 410),
    on_the_way_in,
    rectangle(800, 800, 1150, 810),
  ]) == [0, 2]
}

test "polygons that meet are one piece of land, in whatever order they're listed" {
  (first, middle) = (rectangle(900, 600, 1010, 610), rectangle(800, 610, 900, 700))
  (last, apart) = (rectangle(700, 690, 810, 750), rectangle(600, 690, 699, 750))
  expect land_that_counts([first, last, apart, middle]) == [0, 1, 3]
  expect land_that_counts([last, middle, first, apart]) == [0, 1, 2]
  expect land_that_counts([last, apart, rectangle(0, 700, 600, 710)]) == [1, 2]
}

test "an island counts if the way passes behind it, but a rock in front of that island doesn't" {
  expect behind_a_wall().course().bends[0].land == [1, 2]
}

test "no gate turns toward a corner that's across the course" {
  // The way out comes down behind the wall, between it and a pier's end.
  cap = "[[1000, 1400.01], [1120, 1400.01], [1120, 1500], [1000, 1500]]"
  harbor = Sample {
    ..behind_a_wall(),
    land: "[{rectangle(1100, 50, 1110, 1400)}, {cap}, {rectangle(1400, 1200, 2000, 1210)}]",
    finish: "[[1250, 1050], [1350, 1050]]",
  }.course()

  expect harbor.bends[0].land == [1, 2]
  expect harbor.bends[0].detours.all(piece => not is_met(harbor.gates, 0, piece))
}

// Tries every line between the corners, each of which is moved a centimeter off its rectangle.
fn length_by_water(from: Point, to: Point, harbor: Course) -> F64 {
  var places: List<Point> = [from, to]
  for corners in harbor.land {
    for i, corner in corners {
      (east, north) = [(-1, -1), (1, -1), (1, 1), (-1, 1)][i]
      places.push(point((corner.x + east, corner.y + north)))
    }
  }

  var lengths = places.map(place => if place == from { 0.0 } else { F64.infinity() })
  for _ in places {
    for i, a in places {
      for j, b in places {
        if harbor.chart.has(b) and not harbor.shore.blocks(Segment { from: a, to: b }) {
          lengths[j] = min(lengths[j], lengths[i] + a.distance_to(b))
        }
      }
    }
  }

  lengths[1]
}

test "among drawn walls and islands, no way is shorter than the one that the course takes" {
  var rng = random.new(1), bent = 0
  for _ in 0..200 {
    walls = List.filled_by(5, _ => {
      (west, south, length) = (rng.below(1800), 250 + rng.below(700), 20 + rng.below(900))
      rectangle(west - length, south, west + length, south + 1 + rng.below(40))
    })

    harbor = straight_past(walls.join(", "), :port).course()
    (buoy, corner) = (harbor.buoys[0].at, harbor.bends[0].previous)
    shortest = length_by_water(harbor.start, buoy, harbor)
    if corner == harbor.start {
      expect shortest == F64.infinity() or shortest == corner.distance_to(buoy)
      continue
    }

    bent += 1
    through = [(-1, -1), (1, -1), (1, 1), (-1, 1)].filter_map(((east, north)) => {
      beside = point((corner.x + east, corner.y + north))
      if harbor.shore.blocks(Segment { from: beside, to: buoy }) { return none }
      length_by_water(harbor.start, beside, harbor) + beside.distance_to(buoy)
    })

    expect through.any(length => length.is_near(shortest, 1e-3))
  }

  expect bent > 150
}

// `gate` panics if its own check fails, so this only has to call it.
test "a gate passes its check through any corner behind its buoy, however the course bends" {
  places = List.filled_by(49, i => point((i % 7 - 3, i / 7 - 3))).filter(it => it != point((0, 0)))
  buoy = Buoy { name: "A", at: point((0, 0)), side: each(Side.all) }
  for previous in places {
    for next in places {
      outward = buoy.outward(previous, next)
      for corner in places {
        if buoy.at.vector_to(corner).normalize_or_zero().dot(outward) < 0.7 { continue }
        expect buoy.gate(previous, next, corner).line.side_of(corner) == 0
      }
    }
  }
}

// The course goes north to the buoy and back. Each path goes west, past the buoy's north side.
test "among drawn rocks, no rounding counts from farther off than a rock behind the buoy" (
  seed: u64,
) {
  var rng = random.new(seed)
  corners = List.filled_by(3, _ => (600 + rng.below(790), 1050 + rng.below(900)))
  harbor = Sample {
    land: "[{corners.map(((x, y)) => rectangle(x, y, x + 10, y + 10)).join(", ")}]",
    buoys: "[{buoy_at(1000, 1000, :port)}]",
    finish: "[[900, 100], [1100, 100]]",
  }.course()

  buoy = harbor.buoys[0].at
  behind = harbor.land.flat_map(rock => rock).filter(it => (it.x - buoy.x).abs() < it.y - buoy.y)
  for north in 102_000..200_000 by 1_000 {
    path = Segment { from: point((200_000, north)), to: point((0, north)) }
    if harbor.gates[0].inner.crossing(path) is :right_way {
      expect behind.all(corner => F64(north - buoy.y) <= buoy.distance_to(corner))
    }
  }
}

// Wanders over the water from one place until it's in sight of the other, and then goes there.
fn drawn_string(from: Point, to: Point, harbor: Course, edit rng: random.Rng) -> List<Point> {
  var places: List<Point> = [from]
  loop {
    (here, next) = (places[places.size - 1], point((rng.below(120_000), rng.below(120_000))))
    if rng.below(8) == 0 and not harbor.shore.blocks(Segment { from: here, to }) {
      return places + [to]
    }

    if not harbor.shore.blocks(Segment { from: here, to: next }) { places.push(next) }
  }
}

test "among drawn piers, a buoy's gate passes just those strings that catch on the buoy" {
  set_time_limit(120s)
  var rng = random.new(1), wrongly_passed = 0, wrongly_refused = 0
  for _ in 0..3000 {
    harbor = drawn_piers(edit rng).course()
    expect harbor.gates[0].outer == harbor.gates[0].inner
    for _ in 0..2 {
      places = drawn_string(harbor.start, harbor.buoys[1].at, harbor, edit rng)
      crossings = List.filled_by(places.size - 1, i => {
        harbor.gates[0].inner.crossing(Segment { from: places[i], to: places[i + 1] })
      })

      is_passed = crossings.count(it => it is :right_way) > crossings.count(it => it is :wrong_way)
      is_caught = catches(places, harbor.buoys[0], harbor)
      if is_passed and not is_caught { wrongly_passed += 1 }
      if is_caught and not is_passed { wrongly_refused += 1 }
    }
  }

  expect "{wrongly_passed} passed, {wrongly_refused} refused" == "0 passed, 0 refused"
}

// Wanders over the water from the start, until it has passed both buoys and can go straight to the
// finish. Returns each buoy's string.
fn wander_past_both(harbor: Course, edit rng: random.Rng) -> List<List<Point>>? {
  var places: List<Point> = [harbor.start], progress = Progress {}, passed_at = [0, 0]
  for _ in 0..400 {
    home = Segment { from: places[places.size - 1], to: harbor.finish.middle() }
    if progress.passed == 2
        and harbor.is_clear(home)
        and progress.after(home, harbor.gates) is some(last)
        and last.passed >= 2 {
      return [
        places[..=passed_at[1]] + [harbor.buoys[1].at],
        [harbor.buoys[0].at] + places[passed_at[0]..] + [home.to],
      ]
    }

    // Half of the places that it heads for are near a buoy.
    reach = F64(rng.below([10_000, 60_000][rng.below(2)]))
    aim = harbor.buoys[min(progress.passed, 1)].at.moved(toward(F64(rng.below(360))).scale(reach))
    (to, next) = stopped_at_a_gate(Segment { ..home, to: aim }, progress, harbor) else continue
    if next.passed > 2 or not next.is_worth_exploring() { continue }
    if next.passed > progress.passed { passed_at[progress.passed] = places.size }
    places.push(to)
    progress = next
  }

  none
}

// Follows the path in short steps, as a boat does, to its end or just past the next buoy.
fn stopped_at_a_gate(path: Segment, progress: Progress, harbor: Course) -> (Point, Progress)? {
  var here = path.from, next = progress
  for step in 1..=20 {
    to = path.from.moved(path.from.vector_to(path.to).scale(F64(step) / 20.0))
    if not harbor.is_clear(Segment { from: here, to }) { return none }
    next = try next.after(Segment { from: here, to }, harbor.gates)
    here = to
    if next.passed != progress.passed { break }
  }

  (here, next)
}

test "among drawn rocks, a buoy is only passed by a string that goes around it" {
  set_time_limit(120s)
  is_slalom = each(false, true)
  var rng = random.new(1), passed_strings = 0, wrongly_passed = 0
  for _ in 0..1000 {
    harbor = (if is_slalom { drawn_slalom(edit rng) } else { drawn_rocks(edit rng) }).course()
    for _ in 0..6 {
      strings = wander_past_both(harbor, edit rng) else continue
      for index, string in strings {
        passed_strings += 1
        if not goes_around(string, harbor.buoys[index], harbor) { wrongly_passed += 1 }
      }
    }
  }

  expect wrongly_passed == 0
  expect passed_strings > 5_000
}
