import ./course
import ./samples { Sample }

fn between(text: Str, start: Str, end: Str) -> Str {
  (text.cut_text(start).1 else panic("no {start}")).cut_text(end).0
}

test "each boat has a ring for each turn, and its counter ends on the reported number" {
  harbor = Sample {}.course()
  outcome = race.run(harbor, 6_000) else panic("no route")
  drawn = svg(outcome, 40)
  expect report.results(outcome).lines()[2].words().list().last_items(2) == ["1", "4"]

  expect between(drawn, "id='routed'", "class='boat'").count("class='turn'") == 1
  expect between(drawn, "id='direct'", "class='boat'").count("class='turn'") == 4
  still = "<g opacity='1'><text class='turns' x='975' y='6'>"
  expect between(between(drawn, "id='routed-score'", "class='time'"), still, "<") == "1 turn"
  expect between(between(drawn, "id='direct-score'", "class='time'"), still, "<") == "4 turns"
}

test "names can't become markup" {
  set_time_limit(120s)
  sample = Sample { buoys: `[{"name": "<a>&", "at": [1000, 900], "side": "port"}]` }
  harbor = course.parse(sample.json().replace(`"width"`, `"title": "</title>\u0001", "width"`))
  drawn = svg(race.run(harbor, 400) else panic("no route"), 40)
  expect drawn.contains("1. &lt;a&gt;&amp;, to port") and drawn.count("</title>") == 1
  expect not drawn.has(1)
}
