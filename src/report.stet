// The results, as text.
import unicode
import ./track { Track }

// Writes minutes and seconds, as in 75:04.
pub fn clock(seconds: Int) -> Text { "{seconds / 60}:{(seconds % 60).zero_pad(2)}" }

pub fn results(direct: Track) -> Text {
  course = direct.course
  var rows: List<List<Text>> = [["", "Direct"]]
  for gate, buoy in course.buoys { rows.push([buoy.name, time_at(direct, gate)]) }

  rows.push(["Finish", time_at(direct, course.buoys.size)])
  rows.push(["Turns through the wind", "{direct.turns().size}"])
  unicode.format_table(rows, [:left, :right])
}

fn time_at(track: Track, gate: Size) -> Text {
  if track.at_gates().get(gate) is some(boat) { clock(boat.second) } else { "-" }
}
