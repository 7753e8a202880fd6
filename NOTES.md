# Notes

## Open questions about the spec
- **Is a gybe a "turn through the wind"?** Taken as yes. Tacks and gybes are counted together, and pay the same penalty.
- **What is "rounding"?** Taken as the racing rules' string test: the track, pulled tight from mark to mark, has to catch on each buoy. The last mark is the middle of the finish line. So a buoy that is left to port where the course bends to starboard takes a full loop.
- **What does the boat that "simply heads for the next buoy" do when it can't?** It goes the shortest way around land, and beats when the buoy is upwind. Otherwise it would seldom finish, and there would be no race.
- **Should a boat's speed follow a shift second by second, as its angle is judged?** Taken as no. Either boat keeps the speed and drift that a move began with for up to ten seconds, so it can coast that long into a lull or a foul tide. In a wind that swings 120 degrees each minute, the routed boat averaged 5% over its table.
- **Should a long turn's drift follow the current as it changes?** Taken as no. A turning boat drifts with the current where the turn begins, for the whole penalty. With a penalty of 90 seconds, that can carry it across 100 m of foul tide that it couldn't sail through.
- **Whose frontier is drawn?** Each boat's own: everywhere it could have reached since its last buoy.

## Rules that must always hold
1. No boat crosses land.
2. At no whole second does a boat make headway under sail directly into the wind that's blowing where it is, or more than 2 degrees closer than its table allows.
3. A finisher has rounded every buoy, in order, on its required side.
4. Every turn through the wind pays the stated penalty. Without one, the wind never changes sides on a sailing boat, beyond 2 degrees past the stern.
5. The reported number of turns is the number that the animation shows.
6. The routed boat never loses to the boat that heads for the next buoy.
7. No boat leaves the chart, or comes nearer to a buoy than `buoy_room`.
8. A move under sail has the table's speed for the weather where it begins, and lasts at most ten seconds.

## Other rules
- A boat sets its heading and its speed by the weather where a move begins, and holds them until it ends. The move ends sooner if a shift would break rule 2 or 4, and the boat then changes course, turns or anchors.
- Those rules go by the boat's way through the water, less the current at that place and second. The boats keep their bows to them too, and use only 1.9 of the 2 degrees, or half of the table's closest angle if that's less.
- No angle applies in a flat calm, at anchor, in a turn, or to a boat that only drifts, to the nearest centimeter.
- A drawn hull shows the heading that was steered for the whole of a move. It swings only in a turn or at anchor, and otherwise flips at once, as it does in a turn with no penalty. Places are whole centimeters, so in a move of only a few, the hull can be a little off the way that rule 2 judges.
- A buoy's room is a circle, which a boat or the start may touch.
- Either boat may start on either tack, and may anchor.
- A turning boat drifts with the current. If that would put it ashore, on a buoy or off the chart, it holds its place.
- The wind is taken as the wind that the boat feels. The current doesn't change it, and land doesn't shelter it unless a station says so.
- Readings are blended as arrows, so a wind or a tide that reverses passes through a calm. Nearer stations count for much more. The first reading holds before its time, and the last one after.
- Boat speeds are interpolated between angles and winds. They fade to 0 below the lightest wind, and stay the same past the strongest wind or the widest angle. A table with speed at 0 degrees is refused.
- Going back around a buoy undoes its rounding, and a rounding on the wrong side has to be unwound first.
- The finish is crossed from the side of the last buoy, or of the start if there's none. Times are rounded up to a whole second.
- The direct boat allows for the current that it's in, tacks to stay near the straight line, and anchors when neither tack gains ground. It aims for the middle of the finish line, and may take some turns to line up with a narrow gap. It doesn't see one that's under about 2 m, or a tenth of one of the search's cells. It has no foresight, so a tight slalom in a cross current can defeat it. Then the race plays on to the time limit, and it's shown as not finishing.
- Frontiers go around land, but not around buoys.
- If no route is found, no picture is saved.
- To keep arithmetic in range, places are within 1,000 km of the chart's corner and are rounded to a centimeter, speeds are at most 200 knots, a penalty is at most an hour, and minutes are at most a million.
