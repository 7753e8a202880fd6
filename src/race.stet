// Races the quickest route that the search finds against the boat that heads for the next buoy.
import ./boat { Boat, Tack }
import ./course { Course }
import ./direct
import ./grid { Grid, usual_cells }
import ./search { Search }
import ./track { Track }

pub type Race { pub readonly routed: Track, pub readonly direct: Track }
  claim @routed.finish_second() is not none
  // The routed boat never loses.
  claim if @direct.finish_second() is some(second) { @routed.boat.second <= second }

// Returns none if neither boat finishes.
pub fn run(course: Course, cells: Int = usual_cells) -> Race? {
  straight = direct.race(course)
  if searched_route(course, cells) is some(route) and is_quicker(route, straight) {
    return Race { routed: route, direct: straight }
  }

  // The direct boat steers more finely than the search, so on a simple course it can be the best.
  if straight.finish_second() is none { return none }
  Race { routed: straight, direct: straight }
}

fn is_quicker(track: Track, rival: Track) -> Bool {
  second = track.finish_second() else return false
  rival_second = rival.finish_second() else return true
  second < rival_second
}

// The search only proposes orders. Sailing them again on a Track is what makes the route fair.
fn searched_route(course: Course, cells: Int) -> Track? {
  starters = Tack.all.map(tack => Boat.at_start(course, tack))
  var search = Search(course, Grid.over(course.chart, cells), starters)
  while not search.is_over() {
    search.advance((_, _) => {})
  }

  (tack, orders) = try search.winning_orders()
  var track = Track(course, tack)
  for order in orders {
    if not track.follow(order) { panic("the search made a move that can't be sailed") }
  }

  if track.finish_second() is none { panic("the search's route doesn't finish") }
  track
}
