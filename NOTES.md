# Notes

## Open questions about the spec
- **Is a jackknife a failure?** The spec only speaks of the edges. But a line that folds a trailer
  against the unit ahead can't be driven, so such a route isn't marked clear.
- **What lies beyond the ends of the edges?** The spec doesn't say. The road is taken to carry
  straight on, so that the whole train can be driven through all that was drawn.
- **How much clearance is enough?** The spec gives no figure. Any gap counts as clear, and the leader
  swings only as wide as the search needs to gain the plan's `margin`.

## Rules that must always hold
1. A hitch never stretches or comes apart.
2. The leader never turns tighter than its limit.
3. A route is marked clear only if every unit stays inside the edges at every step, all the way
   through the bend.
4. If a route isn't clear, the first unit and step that offend are the ones named.
5. Adjusting the leader's line never makes things worse than steering down the middle.
6. The picture shows the same run that the report judges.
7. My plan is never overwritten by its picture.

## Other rules
- Touching an edge counts as crossing it, and so does a drawbar or a hitch that's over one.
- Units are numbered from 1, which is the leader, and steps from 0, which is the start. If two units
  first offend at the same step, the one nearer the front is named.
- The middle of the road is the line that's as far from one edge as from the other. A swing of less
  than 0.1 m isn't reported, and if steering down the middle has the margin, the line isn't adjusted.
- Clearance is held to the margin to the nearest centimeter, as both are reported. If the margin
  isn't reached, the roomiest line that was found is used, and the report says so.
- If no line is clear, the one that's shown keeps the leader inside and lets the tail cut the corner,
  where that's possible and better than steering down the middle.
- "Over an edge" is how far the unit would have to move to get off the piece of edge that it's
  deepest on, or how far a corner of it is from the road, whichever is more.
- An edge may run out and back along one line, as round the end of a fence.
- Past each end, the road carries on midway between the directions of the two edges' last pieces. If
  it would then run into itself, as beside a fence, it follows one edge's direction at both ends.
- A plan is refused if its edges cross or come within about 0.2 m of each other, or if the road runs
  into itself when it's carried on past its ends for a little more than the train's length. So a
  lap has to be drawn with a gap between its end and its start.
- If a trailer overhangs the leader, its front is the train's nose, which starts at the entry.
- A rounded corner is made of straight pieces that are within a millimeter of its arc.
- The animation pauses at the tightest spot, and a viewer that can't animate shows the train there.
- The picture is saved whether or not the route is clear, and replaces any file of that name but the
  plan.
