import random
import ./course { Course }
import ./referee { catches }
import ./samples { drawn_piers }

fn point(place: (Int, Int)) -> Point { Point { x: place.0, y: place.1 } }

// The course starts at (0, 0), and has one buoy at (0, 100).
fn gates_to(side: Side, finish_from: (Int, Int), finish_to: (Int, Int)) -> List<Gate> {
  buoy = Buoy { name: "A", at: point((0, 100)), side }
  gates(point((0, 0)), [buoy], Segment { from: point(finish_from), to: point(finish_to) }, [])
}

fn out_and_back(side: Side) -> List<Gate> { gates_to(side, (-50, -10), (50, -10)) }

// Sails from the start through these places, and returns how many gates were passed.
fn passed(course_gates: [Gate], places: [(Int, Int)]) -> Int? {
  var progress = Progress {}, from = point((0, 0))
  for place in places {
    progress = try progress.after(Segment { from, to: point(place) }, course_gates)
    from = point(place)
  }

  progress.passed
}

test "a buoy counts only on its required side" {
  counterclockwise = [(10, 110), (-10, 110), (0, -20)]
  clockwise = [(-10, 110), (10, 110), (0, -20)]
  expect passed(out_and_back(:port), counterclockwise) == 2
  expect passed(out_and_back(:port), clockwise) == 0
  expect passed(out_and_back(:starboard), clockwise) == 2
  expect passed(out_and_back(:starboard), counterclockwise) == 0
}

test "turning short of the buoy, or going back the same way, isn't rounding it" {
  expect passed(out_and_back(:port), [(10, 90), (-10, 90), (0, -20)]) == 0
  expect passed(out_and_back(:port), [(10, 110), (-10, 110), (10, 110), (0, -20)]) == 0
}

test "a wrong rounding has to be unwound before a right one counts" {
  unwound = [(-10, 110), (10, 110), (-10, 110), (-10, 90)]
  expect passed(out_and_back(:port), unwound + [(0, -20)]) == 0
  expect passed(out_and_back(:port), unwound + [(10, 90), (10, 110), (-10, 110), (0, -20)]) == 2
}

test "a buoy on a straight course only has to be passed" {
  straight = gates_to(:port, (-50, 200), (50, 200))
  expect passed(straight, [(10, 110), (0, 210)]) == 2
  expect passed(straight, [(-10, 110), (0, 210)]) == 0
}

test "a buoy on the outside of a bend takes a loop" {
  bend = gates_to(:port, (100, 150), (100, 250))
  expect passed(bend, [(10, 110), (110, 200)]) == 0
  expect passed(bend, [(10, 110), (-10, 110), (-10, 90), (10, 90), (110, 200)]) == 2
}

test "the finish counts between its ends, and from the last buoy's side" {
  finish = each(out_and_back(:port), gates_to(:port, (50, -10), (-50, -10)))
  around_the_end = [(10, 110), (-10, 110), (-70, -20), (0, -20), (0, 0)]
  expect passed(finish, around_the_end) == 1
  expect passed(finish, around_the_end + [(0, -10)]) == 2
}

test "a move across two gates at once has to be split" {
  straight = gates_to(:port, (-50, 200), (50, 200))
  expect passed(straight, [(10, 210)]) is none
}

test "a gate ends at the first shore, however thin, and whichever way its edges run" {
  corners = each(
    [(-30, 120), (30, 121), (-30, 121)],
    [(0, 120), (30, 120), (30, 121)],
    [(0, 120), (0, 121), (0, 120)],
  ).map(point)

  side = each(Side.all)
  buoy = Buoy { name: "A", at: point((0, 100)), side }
  finish = Segment { from: point((-50, -10)), to: point((50, -10)) }
  shore = geometry.outline(each(corners, corners.reversed()))
  gate = gates(point((0, 0)), [buoy], finish, shore)[0]
  expect gate.crossing(Segment { from: point((-10, 119)), to: point((10, 120)) }) is not :missed
  expect gate.crossing(Segment { from: point((-10, 122)), to: point((10, 122)) }) is :missed
}

// Wanders over the water from one place until it's in sight of the other, and then goes there.
fn drawn_string(from: Point, to: Point, harbor: Course, edit rng: random.Rng) -> List<Point> {
  var places: List<Point> = [from]
  loop {
    (here, next) = (places[places.size - 1], point((rng.below(120_000), rng.below(120_000))))
    if rng.below(8) == 0 and not harbor.shore.blocks(Segment { from: here, to }) {
      return places + [to]
    }

    if not harbor.shore.blocks(Segment { from: here, to: next }) { places.push(next) }
  }
}

test "among drawn piers, a buoy's gate passes just those strings that catch on the buoy" {
  set_time_limit(120s)
  var rng = random.new(1), wrongly_passed = 0, wrongly_refused = 0
  for _ in 0..3000 {
    harbor = drawn_piers(edit rng).course()
    for _ in 0..2 {
      places = drawn_string(harbor.start, harbor.buoys[1].at, harbor, edit rng)
      crossings = List.filled_by(places.size - 1, i => {
        harbor.gates[0].crossing(Segment { from: places[i], to: places[i + 1] })
      })

      is_passed = crossings.count(it => it is :right_way) > crossings.count(it => it is :wrong_way)
      is_caught = catches(places, harbor.buoys[0], harbor)
      if is_passed and not is_caught { wrongly_passed += 1 }
      if is_caught and not is_passed { wrongly_refused += 1 }
    }
  }

  expect "{wrongly_passed} passed, {wrongly_refused} refused" == "0 passed, 0 refused"
}
