# Reviews

## 2027-01-09, at da2a05a
**Tried:** 400 drawn races with four plans each, judged by test/umpire.py, and about 12,000 more for
the steering alone. By hand: good and bad `late_seconds`, drifts onto shores, points, the finish and
the time limit, odd names, calms, seven buoys, a river, charts from 60 m to 1,000 km, 100 wind
stations, cut, piped and linked files, and the picture in a browser. No boat broke one of the rules in
NOTES.md, and nothing panicked. 30 races with no late plan match the program from before this ticket,
byte for byte.

Each result below is from the built program, on this triangle in open water, with the changes given:

```json
{
  "width": 1500, "height": 1200, "start": [750, 300], "finish": [[650, 300], [850, 300]],
  "buoys": [{"name": "Top", "at": [750, 900], "side": "port"}, {"name": "Wing", "at": [1150, 600], "side": "port"}],
  "wind": [{"readings": [{"minute": 0, "from": 0, "knots": 8}]}],
  "current": [{"readings": [{"minute": 0, "toward": 165, "knots": 1}]}],
  "boat": {"turn_seconds": 15, "wind_knots": [6, 12], "speeds": [
    {"angle": 45, "knots": [3.2, 5.1]}, {"angle": 100, "knots": [4.3, 6.8]}, {"angle": 180, "knots": [2.1, 4.3]}]}
}
```

### Bugs
1. **The direct boat zigzags beside a buoy until the time limit, and so do the plans.**
   - Input: wind from 200 at 8 knots, and current toward 270 at 1.5 (or 1.4).
   - Right: it rounds Top and finishes, some minutes after the routed boat's 17:59. NOTES.md allows
     for a tight slalom, and README.md for tight water, but this has no land, and the buoys are 500 m apart.
   - Got: it reaches Top in under 8 minutes, and then sails to and fro within 40 m of it, on one tack,
     until minute 180. The table has no time for Top and 16773 meters sailed, and ends "Only the routed
     boat finishes." Plans with no points that are 5 or 30 s late do the same.
2. **A boat that fumbles a rounding loses many minutes, which are shown as the cost of its late start.**
   - Input: four plans with no points, that are 40, 45, 50 and 60 s late.
   - Right: all finish within a minute or so of each other. The wind and the current never change, so
     there's no shift to miss, and a plan's boat is to head for its next buoy.
   - Got: 24:23, **31:56**, 24:49 and **32:29**. The boat that's 45 s late turns three times beside Wing,
     sails nearly 300 m toward the finish without having rounded it, and beats back. 30 and 90 s late lose as much.
   - It's worse on this course, with the `boat` of examples/gull-harbor.json: 1000 by 800, start
     `[670, 140]`, one buoy at `[840, 170]` to starboard, finish `[[677, 174], [663, 106]]`, wind from 275
     at 14, and current toward 130 at 1.5. Plans with the point `{"leg": 2, "at": [270, 230]}` that are 9, 10
     and 11 s late finish in 13:05, **34:05** and 13:09. The second circles near the buoy for 20 minutes.
   - The direct boat does it too. On the triangle, with wind from 250 at 8 and current toward 75 at 1.5,
     it's at Top after 4 minutes and rounds it at 27:09, so "The routed boat wins by 25:38."

### For the owner to decide
None of these gives a warning. README.md or NOTES.md names the first three.
- **The chart's edge stops a drift, so cropping the chart hides part of the cost.** With current toward
  180, a plan that's 1800 s late finishes in 58:37. With 1,000 m more chart to the south, it's 70:29.
  README.md advises cropping.
- **A second late can beat being on time.** With wind from 180 and current toward 90, the direct boat pays
  for a turn at the gun and finishes in 17:15. A plan that's 1 s late doesn't pay, and finishes in 17:01.
- **A drift into a corner ends the race.** With the start at `[100, 100]`, wind from 45 at 10 and current
  toward 225, a plan that's 200 s late finishes in 32:24, and one that's 300 s late never sails.
- **A point that no boat may reach is accepted.** With current toward 180 and the point
  `{"leg": 1, "at": [750, 900], "within": 10}`, whose whole circle is in Top's room, the plan never leaves
  the start and "doesn't finish". A point on land is refused, with a reason.
- **The routed boat turns for nothing in a calm.** On the course under "The course file" in README.md, with
  no wind until minute 20 and 10 knots from 0 at minute 22, it makes 12 turns, 10 of them while it drifts in
  the calm. They cost it no time, but the table and the picture count them.

## 2027-01-09, a second review, at 895d13f
The code hasn't changed since the review above, so its bugs stand. This one looked at land near buoys,
the search and the frontiers.

**Tried:** buoys in coves and behind breakwaters, 60 drawn courses in Gull Harbor judged by
test/umpire.py, beats up canals, a foul tide that eases, 21 roundings, foiling and square-rigged tables, time
limits from 0 to a million minutes, long shorelines, misspelled and repeated fields, control characters
in names, and failed saves. Nothing panicked, and the umpire passed all 60. In 11 races, no boat was
more than 26 m outside its own frontier, and in the pictures no frontier crossed a 2 m wall.

"The cove" is this course, with a buoy in a cove on the near side of a peninsula:

```json
{
  "width": 2000, "height": 1600, "start": [300, 200], "finish": [[1600, 200], [1800, 200]],
  "land": [[[700, -10], [700, 300], [1000, 300], [1000, 500], [700, 500], [700, 1300], [1300, 1300], [1300, -10]]],
  "buoys": [{"name": "Cove", "at": [900, 400], "side": "starboard"}],
  "wind": [{"readings": [{"minute": 0, "from": 0, "knots": 10}]}],
  "boat": {"turn_seconds": 15, "wind_knots": [6, 12], "speeds": [
    {"angle": 45, "knots": [3.2, 5.1]}, {"angle": 100, "knots": [4.3, 6.8]}, {"angle": 180, "knots": [2.1, 4.3]}]}
}
```

### Bugs
1. **A boat wins without going around a buoy, if it goes around the land behind it.**
   - Input: the cove.
   - Right: both boats sail into the cove and around the buoy, and finish in about 28 minutes. SPEC.md says
     that a finisher rounds every buoy, and NOTES.md that its track, pulled tight, has to catch on it. A track
     that stays out of the cove catches only on the peninsula. With a second buoy off the headland, at
     `[680, 1320]` to starboard, both boats do round Cove, and finish in 28:04 and 28:27.
   - Got: the routed boat never enters the cove, or comes within 340 m of the buoy. The table has it rounding
     at 12:53, when it's 900 m away off the peninsula's far end, and finishing in 24:44. The direct boat sails up
     to the buoy, turns back short of going around it, and finishes too. "The routed boat wins by 2:34."
   - Gull Harbor does it too, with the start at `[620, 200]`, one buoy at `[560, 560]` to port, and the finish
     `[[300, 1100], [500, 1100]]`. The routed boat stays 267 m from the buoy, "rounds" it outside the
     breakwater, and wins by 3:02 from the direct boat, which sailed to it.
   - The umpire's check of roundings passes the routed boat's track on the cove.
2. **An ordinary course is said to have no route.**
   - Input: the cove, with the buoy to `port`. That's the natural way around it: in, turn left, and out.
   - Right: a race of about 28 minutes. With the same second buoy, which only asks more, the boats
     finish in 27:57 and 28:15.
   - Got: exit 1, and "no route was found that finishes within the time limit of 180 minutes". It's the same
     with 600 minutes and a plan whose points lead around the buoy.
   - The Gull Harbor course above gets that answer too, with its buoy to `starboard`.
3. **Every boat sails a needless extra circle around a buoy in a bay.**
   - Input: the cove's `boat`, 1500 by 2000, wind from 270 at 10, start `[1000, 200]`, finish
     `[[900, 1800], [1100, 1800]]`, and one buoy at `[999, 1000]` to port, between two piers:
     `[[500, 550], [1510, 550], [1510, 700], [500, 700]]` and `[[500, 1300], [1510, 1300], [1510, 1450], [500, 1450]]`.
   - Right: in, one turn to port of about 120 degrees, and out. With the buoy 2 m east, at `[1001, 1000]`, the
     boats do that, and take 21:34 and 22:01. NOTES.md asks for a loop where the course bends to starboard,
     but the piers make this one bend hard to port.
   - Got: both go around the buoy, and then all the way around it again, with two more turns
     each. They take 23:12 and 23:34.

### For the owner to decide
README.md or NOTES.md names the first two.
- **A finish across a harbor's mouth can have to be crossed outward.** In Gull Harbor with one buoy, at
  `[700, 1900]` to port, the routed boat crosses the line into the harbor at 30:40, turns, and finishes on its
  way out at 30:57. With the buoy at `[750, 1900]`, it finishes going in. Nothing warns of it.
- **A narrow channel can give "no route" where there's one.** Take the cove's `boat` and wind, a current toward
  180 at 1 knot, and a canal 25 m wide from `y` 600 to 1600, with the start 300 m south of it and the finish 400 m north.
  On a chart of 3000 by 2400, whose cells are narrower than the canal, it exits with 1. Cropped to 300 m wide, it finishes in 70:11.
- **A buoy that leaves no room to pass is blamed on the time limit.** On the course in README.md, with Top
  at `[750, 1190]`, 10 m from the chart's edge, the message is "no route was found that finishes within the time
  limit", and doesn't name the buoy or `buoy_room`.
- **A long coastline is slow, even off the chart.** Gull Harbor took 17 s. With one more polygon, wholly off
  the chart, it took 61 s at 20,000 corners and 211 s at 100,000, for the same result.
- **A long title covers the clock.** One of 108 characters runs over the minute, and off the picture.
