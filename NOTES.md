# Notes

## Open questions about the spec
- **Is a gybe a "turn through the wind"?** Taken as yes. Tacks and gybes are counted together, and pay the same penalty.
- **What is "rounding"?** Taken as the racing rules' string test: the track, pulled tight, has to catch on each buoy. So a buoy that is left to port where the course bends to starboard takes a full loop.
- **What does the boat that "simply heads for the next buoy" do when it can't?** It goes the shortest way around land, and beats when the buoy is upwind. Otherwise it would seldom finish, and there would be no race.
- **Whose frontier is drawn?** Each boat's own: everywhere it could have reached since its last buoy.

## Rules that must always hold
1. No boat crosses land.
2. No boat makes headway under sail directly into the wind.
3. A finisher has rounded every buoy, in order, on its required side.
4. Every turn through the wind pays the stated penalty.
5. The reported number of turns is the number that the animation shows.
6. The routed boat never loses to the boat that heads for the next buoy.
