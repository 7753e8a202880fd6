fn point(place: (Int, Int)) -> Point { Point { x: place.0, y: place.1 } }

// The course starts at (0, 0), and has one buoy at (0, 100).
fn course(side: Side, finish_from: (Int, Int), finish_to: (Int, Int)) -> List<Gate> {
  buoy = Buoy { name: "A", at: point((0, 100)), side }
  gates(point((0, 0)), [buoy], Segment { from: point(finish_from), to: point(finish_to) })
}

fn out_and_back(side: Side) -> List<Gate> { course(side, (-50, -10), (50, -10)) }

// Sails from the start through these places, and returns how many gates were passed.
fn passed(course_gates: [Gate], places: [(Int, Int)]) -> Int? {
  var progress = Progress {}, from = point((0, 0))
  for place in places {
    progress = try progress.after(Segment { from, to: point(place) }, course_gates)
    from = point(place)
  }

  progress.passed
}

test "a buoy counts only on its required side" {
  counterclockwise = [(10, 110), (-10, 110), (0, -20)]
  clockwise = [(-10, 110), (10, 110), (0, -20)]
  expect passed(out_and_back(:port), counterclockwise) == 2
  expect passed(out_and_back(:port), clockwise) == 0
  expect passed(out_and_back(:starboard), clockwise) == 2
  expect passed(out_and_back(:starboard), counterclockwise) == 0
}

test "turning short of the buoy, or going back the same way, isn't rounding it" {
  expect passed(out_and_back(:port), [(10, 90), (-10, 90), (0, -20)]) == 0
  expect passed(out_and_back(:port), [(10, 110), (-10, 110), (10, 110), (0, -20)]) == 0
}

test "a wrong rounding has to be unwound before a right one counts" {
  unwound = [(-10, 110), (10, 110), (-10, 110), (-10, 90)]
  expect passed(out_and_back(:port), unwound + [(0, -20)]) == 0
  expect passed(out_and_back(:port), unwound + [(10, 90), (10, 110), (-10, 110), (0, -20)]) == 2
}

test "a buoy on a straight course only has to be passed" {
  straight = course(:port, (-50, 200), (50, 200))
  expect passed(straight, [(10, 110), (0, 210)]) == 2
  expect passed(straight, [(-10, 110), (0, 210)]) == 0
}

test "a buoy on the outside of a bend takes a loop" {
  bend = course(:port, (100, 150), (100, 250))
  expect passed(bend, [(10, 110), (110, 200)]) == 0
  expect passed(bend, [(10, 110), (-10, 110), (-10, 90), (10, 90), (110, 200)]) == 2
}

test "the finish counts between its ends, and from the last buoy's side" {
  finish = each(out_and_back(:port), course(:port, (50, -10), (-50, -10)))
  around_the_end = [(10, 110), (-10, 110), (-70, -20), (0, -20), (0, 0)]
  expect passed(finish, around_the_end) == 1
  expect passed(finish, around_the_end + [(0, -10)]) == 2
}

test "a move across two gates at once has to be split" {
  straight = course(:port, (-50, 200), (50, 200))
  expect passed(straight, [(10, 210)]) is none
}
