// Spreads imagined boats over the water, minute by minute.
//
// From each fork, a boat tries every heading on both tacks. That would soon be too many, so a cell
// of the chart only keeps the first boat to reach it on each tack and leg, and that one forks
// again.
//
// Feeling the weather is slow, and most runs lose anyway. So a run first goes by dead reckoning.
// One that looks worth keeping is then sailed move by move, and judged at the end of each. It's
// judged at every second before it forks or finishes.
import ./boat { Boat, Order, Seconds, Tack, Weather, knot, seconds_per_move }
import ./course { Course }
import ./geometry { Point }
import ./grid { Cell, Grid }
import ./headway { is_foul_at }
import ./polar { Angle }
import ./rounding { Progress }

const degrees_between_headings = 5

// Within a minute, a run has a chance to stop and fork this often, once it has gone this many
// cells. Shorter runs would crowd the better ones out of their cells.
const seconds_between_chances = 20
const cells_before_a_chance = 3.0

// A boat holds its helm until it has gone this many cells, however light the wind. Otherwise it
// would lose to its own fork, and never leave the cell.
const cells_between_forks = 2.0

// Being first isn't everything, since a foul tide may sweep the first boats back. So one latecomer
// survives each minute in each block of this many cells by this many.
const cells_per_block = 12

// Boats that are more gates than this behind the leader are dropped.
const most_gates_behind = 2

type Helm = steer(Angle) | anchor

// A boat that has held one helm, or else turned, since the fork with the index `from`. A turn in a
// flat calm costs nothing and gains nothing, so it gets just one in each, to be ready for the wind.
data Run { boat: Boat, from: Size?, helm: Helm, may_turn_in_a_calm: Bool }

// Boats only compete with others in the same berth.
data Berth { cell: Cell, tack: Tack, progress: Progress }

// Why a run is worth keeping.
type Standing = finisher | near_its_fork | first_in(Berth) | latecomer_in(Berth)

pub type Search {
  course: read Course,
  grid: Grid,
  helms: List<Helm>,
  origin: Point,
  longest_hold: Int,
  // Every boat has sailed until this second.
  pub readonly second: Int,
  forks: List<Run> = [],
  // Forks that haven't been sailed from yet, and runs that haven't gone far enough to fork.
  due: List<Size> = [],
  held: List<Run> = [],
  first_arrivals: Map<Berth, Int> = Map(),
  // The runs that are winning their cell or their block in this minute.
  firsts: Map<Berth, Run> = Map(),
  latecomers: Map<Berth, Run> = Map(),
  winner: Run? = none,
}

// The search begins at the first boat's place and time. Later boats join in when their time comes.
pub fn Search.new(course: Course, grid: Grid, boats: [Boat]) -> Search {
  var helms: List<Helm> = [:anchor, :steer(180)]
  for angle in course.polar.closest..180 by degrees_between_headings { helms.push(:steer(angle)) }

  // That's how long a boat takes to leave its fork at a twentieth of its best speed.
  crawl = F64(grid.side) * cells_between_forks / (course.polar.top_speed() * knot / 20.0)
  var search = Search {
    course,
    grid,
    helms,
    origin: boats[0].at,
    longest_hold: crawl.to_int_clamped(60, course.time_limit_seconds + 60),
    second: boats[0].second,
  }

  // At the gun, there's a boat on each tack already.
  for boat in boats {
    search.fork(Run { boat, from: none, helm: :anchor, may_turn_in_a_calm: boat.second > 0 })
  }

  search
}

// Whether no boat can finish sooner than the best so far, if there is one.
pub fn Search.is_over(self) -> Bool {
  if @winner is some(winner) and winner.boat.second <= @second { return true }
  @second >= @course.time_limit_seconds or (@due.is_empty() and @held.is_empty())
}

// Sails every boat to the next whole minute, and shows `watch` the two ends of each move. Some of
// those moves haven't been judged in full, and may be foul.
pub fn Search.advance(edit self, watch: fn(Boat, Boat)) {
  @second = next_multiple(@second, 60)
  for run in replace(edit @held, []) { @sail(run, run.boat.weather(@course), watch) }

  // A run that's cut short forks at once, and sails the rest of the minute. The others wait for
  // their cells, since they may yet be beaten.
  loop {
    @sail_from_forks(watch)
    @settle_cells(until: @second - 1)
    if @due.all(index => @forks[index].boat.second >= @second) { break }
  }

  @settle_cells(until: @second)
  for _, run in replace(edit @latecomers, Map()) {
    if @can_be_sailed(run) { @fork(run) }
  }

  @drop_stragglers()
}

fn next_multiple(second: Int, step: Int) -> Int { (second / step + 1) * step }

// Moves end at fixed times, so that they can be worked out again from the two ends of a run.
fn end_of_move(second: Int, until: Int) -> Int {
  min(next_multiple(second, seconds_per_move), until)
}

fn Search.sail_from_forks(edit self, watch: fn(Boat, Boat)) {
  for index in replace(edit @due, []) {
    boat = @forks[index].boat
    if boat.second >= @second {
      @due.push(index)
      continue
    }

    weather = boat.weather(@course)
    for i in 0..@helms.size {
      @sail(Run { ..@forks[index], from: index, helm: @helms[i] }, weather, watch)
    }
  }
}

// Sails a run to the end of the minute. It stops short at a gate, where something is in the way, or
// where the wind has shifted so far that the boat has to change course.
fn Search.sail(edit self, run: Run, weather: Weather, watch: fn(Boat, Boat)) {
  boat = reckoned(run.boat, run.helm, @second - run.boat.second, @course, weather) else return
  @offer(run, boat, weather, watch)

  // A boat that could only change course on the minute would overshoot most corners.
  first_chance = next_multiple(run.boat.second, seconds_between_chances)
  for second in first_chance..boat.second by seconds_between_chances {
    shorter = reckoned(run.boat, run.helm, second - run.boat.second, @course, weather) else continue
    if @fork_of(run).at.distance_to(shorter.at) > cells_before_a_chance * F64(@grid.side) {
      @offer(run, shorter, weather, watch)
    }
  }

  // A run that skirts the last buoy or the next also stops just past it.
  passed = run.boat.progress.passed
  for index in max(passed - 1, 0)..min(passed + 1, @course.buoys.size) {
    seconds = @seconds_to_skirt(@course.buoys[index].at, run.boat, boat) else continue
    shorter = reckoned(run.boat, run.helm, seconds, @course, weather) else continue
    @offer(run, shorter, weather, watch)
  }
}

// Returns how long the move takes to get one buoy's room past the buoy. It's none if the move goes
// wide of the buoy, or doesn't include that place.
fn Search.seconds_to_skirt(self, buoy: Point, from: Boat, to: Boat) -> Int? {
  path = from.at.vector_to(to.at)
  to_buoy = from.at.vector_to(buoy)
  length = path.length()
  widest = F64(2 * @course.buoy_room + @grid.side)
  if path.cross(to_buoy).abs() >= widest * length { return none }

  share = (path.dot(to_buoy) / length + F64(@course.buoy_room)) / length
  whole = to.second - from.second
  (share * F64(whole)).ceil().to_int(0, whole - 1)
}

// Sails a run that's reckoned to get as far as `estimate`, and keeps it if it's worth keeping.
fn Search.offer(edit self, run: Run, estimate: Boat, weather: Weather, watch: fn(Boat, Boat)) {
  if @standing_of(Run { ..run, boat: estimate }) is none { return }

  // It may take longer to reach a gate than was reckoned.
  until = if estimate.progress.passed > run.boat.progress.passed {
    @second
  } else {
    estimate.second
  }

  sailed = Run { ..run, boat: run.sailed_until(until, @course, weather, watch) else return }
  @arrive(sailed, @standing_of(sailed) else return)
}

// Holds the helm move by move, and stops sooner at a gate or after a move that's cut short. It's
// none if the boat can't move at all.
fn Run.sailed_until(
  self,
  until: Int,
  course: Course,
  first_weather: Weather,
  watch: fn(Boat, Boat),
) -> Boat? {
  var boat = @boat, weather = first_weather
  loop {
    end = end_of_move(boat.second, until)
    next = after_move(boat, @helm, end - boat.second, course, weather) else break
    watch(boat, next)
    boat = next
    if boat.second == until or boat.second < end { break }
    if boat.progress.passed > @boat.progress.passed { break }
    weather = boat.weather(course)
  }

  if boat.second > @boat.second { boat } else { none }
}

fn after_move(boat: Boat, helm: Helm, seconds: Int, course: Course, weather: Weather) -> Boat? {
  next = try reckoned(boat, helm, seconds, course, weather)
  if helm is :steer(angle) and is_foul_at(next.second, boat, next, course, weather) {
    return boat.stopped_before_foul(angle, next, course, weather)
  }

  next
}

fn reckoned(boat: Boat, helm: Helm, most_seconds: Int, course: Course, weather: Weather) -> Boat? {
  var seconds = most_seconds
  while seconds > 0 {
    next = match helm {
      :steer(angle) => boat.reckoned_to_gate(angle, seconds, course, weather)
      :anchor => boat.after(:anchor(seconds), course, weather)
    }

    if next is not none { return next }
    seconds /= 3
  }

  none
}

fn Search.standing_of(self, run: Run) -> Standing? {
  boat = run.boat
  if boat.has_finished(@course) { return :finisher }
  if not boat.progress.is_worth_exploring() { return none }
  if boat.second == @second and @is_near_its_fork(run) { return :near_its_fork }

  berth = @berth_of(boat)
  if @is_outdone(berth) { return none }
  if not @first_arrivals.has(berth) {
    if @firsts.get(berth) is some(rival) and not @is_ahead(boat, rival.boat) { return none }
    return :first_in(berth)
  }

  if boat.second != @second { return none }
  block = Berth { ..berth, cell: berth.cell.block(cells_per_block) }
  if @latecomers.get(block) is some(rival) and not @is_nearer_the_frontier(boat, rival.boat) {
    return none
  }

  :latecomer_in(block)
}

// Each way past a rock behind the buoy has berths of its own, and would spread over the whole chart
// again. So a boat that has crossed one gate more often than the other gives way to any that got to
// its cell with more done.
fn Search.is_outdone(self, berth: Berth) -> Bool {
  Progress { passed, inner, outer } = berth.progress
  if inner == outer { return false }
  if @first_arrivals.has(Berth { ..berth, progress: Progress { passed: passed + 1 } }) {
    return true
  }

  max(inner, outer) < 1 and @first_arrivals.has(Berth { ..berth, progress: Progress { passed } })
}

fn Search.arrive(edit self, run: Run, standing: Standing) {
  match standing {
    :finisher => if @can_be_sailed(run) { @finish(run) }
    :near_its_fork => @held.push(run)
    :first_in(berth) => @firsts[berth] = run
    :latecomer_in(block) => @latecomers[block] = run
  }
}

// Sails the run again from its fork, under all the rules.
fn Search.can_be_sailed(self, run: Run) -> Bool {
  var boat = @fork_of(run)
  for order in orders_between(boat, run) {
    boat = boat.after(order, @course, boat.weather(@course)) else return false
  }

  true
}

fn Search.fork_of(self, run: Run) -> Boat {
  @forks[run.from else panic("a run that has sailed has a fork")].boat
}

fn Search.finish(edit self, run: Run) {
  if @winner is some(winner) and winner.boat.second <= run.boat.second { return }
  @winner = run
}

fn Search.is_near_its_fork(self, run: Run) -> Bool {
  fork = @fork_of(run)
  run.boat.progress == fork.progress
    and run.boat.second - fork.second < @longest_hold
    and fork.at.distance_to(run.boat.at) < cells_between_forks * F64(@grid.side)
}

fn Search.berth_of(self, boat: Boat) -> Berth {
  Berth { cell: @grid.cell_at(boat.at), tack: boat.tack, progress: boat.progress }
}

// Of two boats on one leg at one time, the one that's farther from the leg's start is ahead.
fn Search.is_ahead(self, boat: Boat, rival: Boat) -> Bool {
  if boat.second != rival.second { return boat.second < rival.second }
  passed = boat.progress.passed
  mark = if passed == 0 { @origin } else { @course.buoys[passed - 1].at }
  mark.vector_to(boat.at).length_squared() > mark.vector_to(rival.at).length_squared()
}

// The cells that were reached last are where the frontier is, or where it stalled.
fn Search.is_nearer_the_frontier(self, boat: Boat, rival: Boat) -> Bool {
  reached = @first_arrivals[@berth_of(boat)]
  rival_reached = @first_arrivals[@berth_of(rival)]
  if reached != rival_reached { reached > rival_reached } else { @is_ahead(boat, rival) }
}

// Gives each cell to the run that's winning it, if that arrived by the given second.
fn Search.settle_cells(edit self, until: Int) {
  for berth, run in replace(edit @firsts, Map()) {
    if run.boat.second > until {
      @firsts[berth] = run
    } else if @can_be_sailed(run) {
      @first_arrivals[berth] = run.boat.second
      @fork(run)
    }
  }
}

// Makes two forks: one here, and one where a turn would end.
fn Search.fork(edit self, run: Run) {
  index = @forks.size
  weather = run.boat.weather(@course)
  @forks.push(Run { ..run, may_turn_in_a_calm: run.may_turn_in_a_calm or not weather.is_calm() })
  @due.push(index)

  if weather.is_calm() and not (run.may_turn_in_a_calm and @is_wind_coming(run.boat)) { return }
  boat = run.boat.after(:turn, @course, weather) else return
  turned = Run { ..run, boat, from: index, may_turn_in_a_calm: not boat.weather(@course).is_calm() }
  if boat.has_finished(@course) { return @finish(turned) }
  @due.push(@forks.size)
  @forks.push(turned)
}

// Whether there may be wind before a boat could finish a turn from its next fork.
fn Search.is_wind_coming(self, boat: Boat) -> Bool {
  horizon = boat.second + @longest_hold + @course.turn_seconds + 120
  for second in next_multiple(boat.second, 60)..horizon by 60 {
    if not Boat { ..boat, second }.weather(@course).is_calm() { return true }
  }

  false
}

fn Search.drop_stragglers(edit self) {
  var leader = 0
  for index in @due { leader = max(leader, @forks[index].boat.progress.passed) }
  @due = @due.filter(index => @forks[index].boat.progress.passed >= leader - most_gates_behind)
}

// Traces back the quickest finisher, and returns its first tack and its orders.
pub fn Search.winning_orders(self) -> (Tack, List<Order>)? {
  var run = try @winner, orders = List<Order>()
  while run.from is some(index) {
    orders.extend(orders_between(@forks[index].boat, run).reversed())
    run = @forks[index]
  }

  (run.boat.tack, orders.reversed())
}

fn orders_between(fork: Boat, run: Run) -> List<Order> {
  if run.boat.tack != fork.tack { return [:turn] }
  var orders = List<Order>(), second = Int(fork.second)
  while second < run.boat.second {
    seconds = end_of_move(second, run.boat.second) - second
    orders.push(match run.helm {
      :steer(angle) => :sail(angle, seconds)
      :anchor => :anchor(seconds)
    })

    second += seconds
  }

  orders
}
