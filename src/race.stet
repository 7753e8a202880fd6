// Races the quickest route that the search finds against the boat that heads for the next buoy,
// and against the coach's plans.
import ./boat { Boat, Tack }
import ./course { Course }
import ./direct
import ./grid { Grid, usual_cells }
import ./search { Search }
import ./track { Track }
import ./voyage { Voyage }

// `plans` has a voyage for each of the course's plans, in order.
pub type Race {
  pub readonly routed: Track,
  pub readonly direct: Track,
  pub readonly plans: List<Voyage>,
}
  claim @routed.finish_second() is not none
  // The routed boat never loses.
  claim if @direct.finish_second() is some(second) { @routed.boat.second <= second }
  claim every plan in @plans {
    if plan.track.finish_second() is some(second) { @routed.boat.second <= second }
  }

// Returns none if no boat finishes.
pub fn run(course: Course, cells: Int = usual_cells) -> Race? {
  claim if result is some(race) {
    race.plans.size == course.plans.size and every i, plan in race.plans {
      plan.points == course.plans[i].points and plan.late_seconds == course.plans[i].late_seconds
    }
  }

  straight = direct.race(course)
  plans = course.plans.map(plan => direct.sail(course, plan.points, plan.late_seconds))

  // The others steer more finely than the search, so on a simple course they can be the best.
  var routed = straight
  if searched_route(course, cells) is some(route) and is_quicker(route, routed) { routed = route }
  for index, plan in plans {
    invariant not is_quicker(straight, routed)
    invariant every i in 0..index { not is_quicker(plans[i].track, routed) }

    if is_quicker(plan.track, routed) { routed = plan.track }
  }

  if routed.finish_second() is none { return none }
  Race { routed, direct: straight, plans }
}

fn is_quicker(track: Track, rival: Track) -> Bool {
  second = track.finish_second() else return false
  rival_second = rival.finish_second() else return true
  second < rival_second
}

// The search only proposes orders. Sailing them again on a Track is what makes the route fair.
fn searched_route(course: Course, cells: Int) -> Track? {
  starters = Tack.all.map(tack => Boat.at_start(course, tack))
  var search = Search(course, Grid.over(course.chart, cells), starters)
  while not search.is_over() {
    search.advance((_, _) => {})
  }

  (tack, orders) = try search.winning_orders()
  var track = Track(course, tack)
  for order in orders {
    if not track.follow(order) { panic("the search made a move that can't be sailed") }
  }

  if track.finish_second() is none { panic("the search's route doesn't finish") }
  track
}
