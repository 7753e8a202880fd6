# Reviews

## 2027-01-09, at da2a05a
**Tried:** 400 drawn races with four plans each, judged by test/umpire.py, and about 12,000 more for
the steering alone. By hand: good and bad `late_seconds`, drifts onto shores, points, the finish and
the time limit, odd names, calms, seven buoys, a river, charts from 60 m to 1,000 km, 100 wind
stations, cut, piped and linked files, and the picture in a browser. No boat broke one of the rules in
NOTES.md, and nothing panicked. 30 races with no late plan match the program from before this ticket,
byte for byte.

Each result below is from the built program, on this triangle in open water, with the changes given:

```json
{
  "width": 1500, "height": 1200, "start": [750, 300], "finish": [[650, 300], [850, 300]],
  "buoys": [{"name": "Top", "at": [750, 900], "side": "port"}, {"name": "Wing", "at": [1150, 600], "side": "port"}],
  "wind": [{"readings": [{"minute": 0, "from": 0, "knots": 8}]}],
  "current": [{"readings": [{"minute": 0, "toward": 165, "knots": 1}]}],
  "boat": {"turn_seconds": 15, "wind_knots": [6, 12], "speeds": [
    {"angle": 45, "knots": [3.2, 5.1]}, {"angle": 100, "knots": [4.3, 6.8]}, {"angle": 180, "knots": [2.1, 4.3]}]}
}
```

### Bugs
1. **The direct boat zigzags beside a buoy until the time limit, and so do the plans.**
   - Input: wind from 200 at 8 knots, and current toward 270 at 1.5 (or 1.4).
   - Right: it rounds Top and finishes, some minutes after the routed boat's 17:59. NOTES.md allows
     for a tight slalom, and README.md for tight water, but this has no land, and the buoys are 500 m apart.
   - Got: it reaches Top in under 8 minutes, and then sails to and fro within 40 m of it, on one tack,
     until minute 180. The table has no time for Top and 16773 meters sailed, and ends "Only the routed
     boat finishes." Plans with no points that are 5 or 30 s late do the same.
2. **A boat that fumbles a rounding loses many minutes, which are shown as the cost of its late start.**
   - Input: four plans with no points, that are 40, 45, 50 and 60 s late.
   - Right: all finish within a minute or so of each other. The wind and the current never change, so
     there's no shift to miss, and a plan's boat is to head for its next buoy.
   - Got: 24:23, **31:56**, 24:49 and **32:29**. The boat that's 45 s late turns three times beside Wing,
     sails nearly 300 m toward the finish without having rounded it, and beats back. 30 and 90 s late lose as much.
   - It's worse on this course, with the `boat` of examples/gull-harbor.json: 1000 by 800, start
     `[670, 140]`, one buoy at `[840, 170]` to starboard, finish `[[677, 174], [663, 106]]`, wind from 275
     at 14, and current toward 130 at 1.5. Plans with the point `{"leg": 2, "at": [270, 230]}` that are 9, 10
     and 11 s late finish in 13:05, **34:05** and 13:09. The second circles near the buoy for 20 minutes.
   - The direct boat does it too. On the triangle, with wind from 250 at 8 and current toward 75 at 1.5,
     it's at Top after 4 minutes and rounds it at 27:09, so "The routed boat wins by 25:38."

### For the owner to decide
None of these gives a warning. README.md or NOTES.md names the first three.
- **The chart's edge stops a drift, so cropping the chart hides part of the cost.** With current toward
  180, a plan that's 1800 s late finishes in 58:37. With 1,000 m more chart to the south, it's 70:29.
  README.md advises cropping.
- **A second late can beat being on time.** With wind from 180 and current toward 90, the direct boat pays
  for a turn at the gun and finishes in 17:15. A plan that's 1 s late doesn't pay, and finishes in 17:01.
- **A drift into a corner ends the race.** With the start at `[100, 100]`, wind from 45 at 10 and current
  toward 225, a plan that's 200 s late finishes in 32:24, and one that's 300 s late never sails.
- **A point that no boat may reach is accepted.** With current toward 180 and the point
  `{"leg": 1, "at": [750, 900], "within": 10}`, whose whole circle is in Top's room, the plan never leaves
  the start and "doesn't finish". A point on land is refused, with a reason.
- **The routed boat turns for nothing in a calm.** On the course under "The course file" in README.md, with
  no wind until minute 20 and 10 knots from 0 at minute 22, it makes 12 turns, 10 of them while it drifts in
  the calm. They cost it no time, but the table and the picture count them.
