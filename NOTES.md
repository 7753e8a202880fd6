# Notes

## Open questions about the spec
None.

## Rules that must always hold
1. No boat crosses land.
2. At no whole second does a boat make headway under sail directly into the wind that's blowing where it is, or more than 2 degrees closer than its table allows.
3. A finisher has gone around every buoy itself, in order and on its required side. Circling a rock is no substitute. README.md gives the limit for an island that the shortest way touches.
4. Every turn through the wind pays the stated penalty. Without one, the wind never changes sides on a sailing boat, beyond 2 degrees past the stern.
5. The reported number of turns is the number that the animation shows.
6. The routed boat never loses to the boat that heads for the next buoy, or to a plan.
7. No boat leaves the chart, or comes nearer to a buoy than `buoy_room`.
8. A move under sail has the table's speed for the weather where it begins, and lasts at most ten seconds.
9. A plan's boat that finishes has reached all of its points in order, each after the buoys before its leg.
10. A plan's boat keeps all of these rules, as the other two do.
11. A late boat doesn't sail until its seconds are up. Until then it only goes with the current, taken afresh at least every ten seconds, or holds its place.
12. A boat isn't made to circle a buoy that it has already rounded. README.md says what counts as rounded where islands leave several ways.

## Other rules
- A gybe is a turn through the wind. Tacks and gybes are counted together, and pay the same penalty.
- Rounding is the racing rules' string test: the track, pulled tight in the water from mark to mark, has to catch on each buoy. At the finish, the string may end at the line's middle or where the boat crosses. A buoy that is left to port where the course bends to starboard takes a full loop.
- If the finish line's middle is ashore, the shortest way leads to about the nearest water on the line. If no water joins two marks, the course bends as the straight leg does.
- A boat sets its heading and its speed by the weather where a move begins, and holds them until it ends, so it can coast for up to ten seconds into a lull or a foul tide. The move ends sooner if a shift would break rule 2 or 4, and the boat then changes course, turns or anchors.
- Those rules go by the boat's way through the water, less the current at that place and second. The boats keep their bows to them too, and use only 1.9 of the 2 degrees, or half of the table's closest angle if that's less.
- No angle applies in a flat calm, at anchor, in a turn, or to a boat that only drifts, to the nearest centimeter.
- A drawn hull shows the heading that was steered for the whole of a move. It swings only in a turn, at anchor or before a late start, and otherwise flips at once, as it does in a turn with no penalty. Places are whole centimeters, so in a move of only a few, the hull can be a little off the way that rule 2 judges.
- A buoy's room is a circle, which a boat or the start may touch.
- Any boat may start on either tack, and may anchor.
- A turning boat drifts with the current where the turn begins, for the whole penalty. If that would put it ashore, on a buoy or off the chart, it holds its place.
- The wind is taken as the wind that the boat feels. The current doesn't change it, and land doesn't shelter it unless a station says so.
- Readings are blended as arrows, so a wind or a tide that reverses passes through a calm. Nearer stations count for much more. The first reading holds before its time, and the last one after.
- Boat speeds are interpolated between angles and winds. They fade to 0 below the lightest wind, and stay the same past the strongest wind or the widest angle. A table with speed at 0 degrees is refused.
- Going back around a buoy undoes its rounding, and a rounding on the wrong side has to be unwound first. Both hold beyond a rock that's behind the buoy, too.
- A boat's time at a buoy is when it has crossed both gates. If it goes back around the buoy beyond a rock, it can put that right out there, and that's then its time.
- The finish is crossed from the side of the last buoy, or of the start if there's none. Times are rounded up to a whole second.
- The direct boat goes the shortest way around land, allows for the current that it's in, tacks to stay near the straight line, and anchors when neither tack gains ground. It aims for the middle of the finish line, and may take some turns to line up with a narrow gap. It doesn't see one that's under about 2 m, or a tenth of one of the search's cells. It has no foresight but at a mark, and a tight slalom in a cross current can defeat it. Then the race plays on to the time limit, and it's shown as not finishing.
- A boat is at a buoy, or at the finish line's middle, from when it's within 35 m more than `buoy_room`. If the direct boat would take more than 90 seconds and two turns to get away from there, a way is worked out for it move by move, in the weather as it will be. It takes that way if it saves more than 30 seconds.
- In a spell of flat calm, the search turns once at most, and only if wind is coming. It doesn't turn in a calm that has lasted since the gun. The direct boat turns in a calm only if there's wind when the turn ends.
- A plan's boat steers as the direct boat does, and has the same limits. It starts on the tack for its first aim.
- A late boat steers as one would that started there and then, so its time on its first tack counts from then. But if the current or a shore would make it turn at once, it sets off on the other tack for free, unless it would turn at once from that one too. A boat that's on time pays for such a turn.
- Where the current would carry a late boat ashore, into a buoy's room or off the chart, it's carried for as many whole seconds as it can be, and then holds its place, as at anchor. It also does so rather than finish with a point left, or undo a buoy that came before a point that it has reached. It tries the current again every ten seconds.
- A late boat can round a buoy, or finish, while it drifts. A drift past a buoy on the wrong side has to be put right.
- A late boat is drawn close-hauled on the tack that it will set off on, with its boom shaking while it drifts.
- A point is reached when the track comes `within` of it, or exactly that near, even by drifting in a turn. The boat heads on from the next whole second, or from the end of the turn. A point that's already so near when its time comes is reached at once.
- A point doesn't count while a buoy before its leg is undone. If it lies back behind the buoy, the boat goes on around the buoy to get there. Once it has reached one, it never undoes the buoys before that leg, and holds its place in a turn that it can't avoid and whose drift would. Where land leaves no way that keeps the rounding, it doesn't finish.
- A point has no side and no room. It may be inside a buoy's room or across a wall, and is then reached from whatever water is near enough.
- A buoy that's rounded on the way to a point counts. A plan's boat has to put right each time that its points led it past a buoy on the wrong side, or back around one.
- With a point left, a plan's boat goes around the finish line's end. If it's trapped against the line, it holds its place as it turns. It may cross the line backward, or with a buoy still to round, as any boat may.
- If a plan finishes sooner than the routed boat would, the routed boat takes the track of the quickest, or the first of equals. Otherwise a plan changes no other boat.
- A refusal names every plan that's at fault, with the first problem of each.
- Plans' names are compared exactly, so `direct` is allowed. A plan may leave out `points`.
- Boats that share a track each stay visible. The play lasts until the last boat is done, even one that doesn't finish.
- The routed and the direct boat each have their own frontier: everywhere it could have reached since its last buoy. Frontiers go around land, but not around buoys.
- If no boat finishes, no picture is saved.
- To keep arithmetic in range, places are within 1,000 km of the chart's corner and are rounded to a centimeter, speeds are at most 200 knots, a penalty is at most an hour, and minutes are at most a million.
