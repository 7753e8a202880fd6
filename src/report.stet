// The results, as text.
import unicode
import ./race { Race }
import ./track { Track }

// Writes minutes and seconds, as in 75:04.
pub fn clock(seconds: Int) -> Text { "{seconds / 60}:{(seconds % 60).zero_pad(2)}" }

pub fn results(race: Race) -> Text {
  (routed, direct) = (race.routed, race.direct)
  course = routed.course
  var rows: List<List<Text>> = [["", "Routed", "Direct"]]
  for gate in 0..course.gates.size {
    name = course.buoys.get(gate)?.name else "Finish"
    rows.push([name, time_at(routed, gate), time_at(direct, gate)])
  }

  rows.push(["Turns through the wind", "{routed.turns().size}", "{direct.turns().size}"])
  rows.push(["Time spent turning", clock(turning_seconds(routed)), clock(turning_seconds(direct))])
  rows.push(["Meters sailed", meters_sailed(routed), meters_sailed(direct)])
  "{unicode.format_table(rows, [:left, :right, :right])}\n{verdict(race)}\n"
}

pub fn verdict(race: Race) -> Text {
  direct = race.direct.finish_second() else return "Only the routed boat finishes."
  lead = direct - race.routed.boat.second
  if lead == 0 { "No quicker route was found." } else { "The routed boat wins by {clock(lead)}." }
}

fn turning_seconds(track: Track) -> Int {
  track.turns().sum(turn => turn.to.second - turn.from.second)
}

// It's measured over the ground, and so includes drift.
fn meters_sailed(track: Track) -> Text {
  (track.moves.sum(move => move.from.at.distance_to(move.to.at)) / 100.0).to_fixed(0)
}

fn time_at(track: Track, gate: Size) -> Text {
  if track.at_gates().get(gate) is some(boat) { clock(boat.second) } else { "-" }
}
