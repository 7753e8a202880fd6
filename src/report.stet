// The results, as text.
import printf
import unicode { Align }
import ./race { Race }
import ./track { Track }

// Writes minutes and seconds, as in 75:04.
pub fn clock(seconds: Int) -> Text { "{seconds / 60}:{(seconds % 60).zero_pad(2)}" }

pub fn results(race: Race) -> Text {
  course = race.routed.course
  tracks = [race.routed, race.direct] + race.plans.map(plan => plan.track)
  var rows: List<List<Text>> = [["", "Routed", "Direct"] + course.plans.map(plan => plan.name)]
  for gate in 0..course.gates.size {
    name = course.buoys.get(gate)?.name else "Finish"
    rows.push(row(name, tracks, track => time_at(track, gate)))
  }

  rows.push(row("Turns through the wind", tracks, track => "{track.turns().size}"))
  rows.push(row("Time spent turning", tracks, track => clock(turning_seconds(track))))
  rows.push(row("Meters sailed", tracks, meters_sailed))
  alignments = [Align.left] + List.filled(tracks.size, Align.right)
  "{unicode.format_table(rows, alignments)}\n{closing_lines(race).join("\n")}\n"
}

fn row(name: Str, tracks: [Track], cell: fn(Track) -> Text) -> List<Text> {
  ["{name}"] + tracks.map(cell)
}

// With any plan, there's a line for the direct boat and then one for each plan.
pub fn closing_lines(race: Race) -> List<Text> {
  if race.plans.is_empty() { return [verdict(race)] }
  var lines: List<Text> = [standing("Direct", race.direct, race)]
  for index, plan in race.routed.course.plans {
    lines.push(standing(printf.replace_control_chars(plan.name), race.plans[index].track, race))
  }

  lines
}

fn standing(name: Str, track: Track, race: Race) -> Text {
  second = track.finish_second() else return "{name} doesn't finish."
  lag = second - race.routed.boat.second
  if lag == 0 { return "{name} is level with the routed boat." }
  "{name} is {clock(lag)} behind the routed boat."
}

pub fn verdict(race: Race) -> Text {
  direct = race.direct.finish_second() else return "Only the routed boat finishes."
  lead = direct - race.routed.boat.second
  if lead == 0 { "No quicker route was found." } else { "The routed boat wins by {clock(lead)}." }
}

fn turning_seconds(track: Track) -> Int {
  track.turns().sum(turn => turn.to.second - turn.from.second)
}

// It's measured over the ground, and so includes drift.
fn meters_sailed(track: Track) -> Text {
  (track.moves.sum(move => move.from.at.distance_to(move.to.at)) / 100.0).to_fixed(0)
}

fn time_at(track: Track, gate: Size) -> Text {
  if track.at_gates().get(gate) is some(boat) { clock(boat.second) } else { "-" }
}
