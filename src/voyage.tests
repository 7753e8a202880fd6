import ./referee { expect_fair, points_reached }
import ./samples { Sample, Squall, plan_of, point_on, steady_current }

fn course_with(sample: Sample, points: [Text]) -> Course {
  Sample { ..sample, plans: [plan_of("Plan", points)] }.course()
}

// Follows the orders from port tack, and returns how many points are left.
fn left_after(course: Course, orders: [Order]) -> Int {
  var voyage = Voyage(course, course.plans[0].points, :port)
  for order in orders { expect voyage.follow(order) }
  expect points_reached(voyage.track, voyage.points) == voyage.visits.size
  voyage.points_left().size
}

// In the samples' north wind, this goes 30.87 m due east from the start at [1000, 200].
const eastward = Order.sail(90, 10)

test "a point is reached by a track that comes just near enough, even between two seconds" {
  expect left_after(course_with(Sample {}, [point_on(1, 1014, 204, 5)]), [eastward]) == 0
  expect left_after(course_with(Sample {}, [point_on(1, 1014, 200, 1)]), [eastward]) == 0
  expect left_after(course_with(Sample {}, [point_on(1, 1014, 206, 5)]), [eastward]) == 1
  expect left_after(course_with(Sample {}, [point_on(1, 1012, 216)]), []) == 0
  expect left_after(course_with(Sample {}, [point_on(1, 1012, 217)]), []) == 1
}

test "points count in order, even within one move or one turn's drift" {
  (near, far) = (point_on(1, 1010, 200, 2), point_on(1, 1020, 200, 2))
  (sample, order) =
    each((Sample {}, eastward), (Sample { current: steady_current(90, 3) }, Order.turn))
  expect left_after(course_with(sample, [near, near, far]), [order]) == 0
  expect left_after(course_with(sample, [far, near]), [order]) == 1
}

// The third move east crosses the buoy's gate at about 1082, and the fifth crosses the finish.
fn around_a_buoy(points: [Text]) -> Course {
  buoys = `[{"name": "A", "at": [1075, 180], "side": "starboard"}]`
  course_with(Sample { buoys, finish: "[[1150, 50], [1150, 250]]" }, points)
}

test "a point only counts after the buoys before its leg, even within one move" {
  orders = [eastward; 3]
  expect left_after(around_a_buoy([point_on(2, 1030, 200)]), orders) == 1
  expect left_after(around_a_buoy([point_on(2, 1076, 200, 2)]), orders) == 1
  expect left_after(around_a_buoy([point_on(2, 1087, 200, 2)]), orders) == 0
  expect left_after(around_a_buoy([point_on(1, 1087, 200, 2)]), orders) == 0
}

test "it can go back around a buoy, unless it has reached a point of a later leg" {
  leg = each(1, 2)
  course = around_a_buoy([point_on(leg, 1087, 200, 2)])
  var voyage = Voyage(course, course.plans[0].points, :port)
  for order in [eastward, eastward, eastward, :turn] { expect voyage.follow(order) }
  expect voyage.follow(:sail(90, 10)) == (leg == 1)
}

test "a turn holds its place if its drift would finish with a point left" {
  sample = Sample { start: "[1000, 1690]", current: steady_current(0, 2) }
  for (y, end) in [(1500, 169_000), (1695, 171_058)] {
    course = course_with(sample, [point_on(1, 1000, y, 1)])
    var voyage = Voyage(course, course.plans[0].points, :port)
    expect voyage.follow(:turn) and voyage.track.boat.at.y == end
  }
}

test "it can finish in the move that reaches its last point, but only if that comes first" {
  for (x, can_finish) in [(1147, true), (1152, false), (1300, false)] {
    course = around_a_buoy([point_on(2, x, 200, 1)])
    var voyage = Voyage(course, course.plans[0].points, :port)
    for _ in 0..4 { expect voyage.follow(eastward) }
    expect voyage.follow(eastward) == can_finish
    expect voyage.track.moves.size == if can_finish { 5 } else { 4 }
  }
}

test "whatever its orders and the weather, it counts the points that the referee does" (
  squall: Squall,
  drawn: [(i8, i8, u8); 4],
  orders: List<Order>,
) {
  points = drawn.map(((x, y, within)) => {
    point_on(1, 1000 + Int(x) / 2, 1400 + Int(y) / 2, 1 + Int(within) % 60)
  })

  course = course_with(squall.sample(), points)
  var voyage = Voyage(course, course.plans[0].points, :port)
  for order in orders { _ = voyage.follow(order) }
  expect_fair(voyage.track)
  expect points_reached(voyage.track, voyage.points, -0.1)
    <= voyage.visits.size
    <= points_reached(voyage.track, voyage.points)
}

test "a late boat can't sail or turn until its seconds are up, and then can't drift" {
  course = Sample { current: steady_current(90, 1) }.course()
  var voyage = Voyage(course, [], :port, late_seconds: 13)
  expect voyage.follow(:drift(10))
  for order in [eastward, :turn, :drift(4), :anchor(4)] { expect not voyage.follow(order) }
  expect voyage.follow(each(Order.drift(3), Order.anchor(3)))
  expect not voyage.follow(:drift(1))
  expect voyage.follow(each(eastward, Order.turn, Order.anchor(60)))
}
