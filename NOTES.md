# Notes

## Open questions about the spec
- **Is a jackknife a failure?** The spec only speaks of the edges. But a line that folds a trailer
  against the unit ahead can't be driven, so such a route isn't marked clear.
- **How much clearance is enough?** The spec gives no figure. Any gap counts as clear, and the leader
  swings only as wide as the search needs to gain the plan's `margin`.
- **Should the ground between steps be checked?** The spec says "at every step", so it isn't. A
  corner that swings past the end of a fence can clip it unseen: by 6 cm for a 3 m nose on a 4 m
  radius, and by 13 cm on a radius of 0.5 m. The alternative is to call a route clear only if its
  clearance covers that, which would refuse some tight routes that can be driven.
- **How should "over an edge" be measured?** The spec doesn't say. It's measured by pieces (below), so
  for a deep cut it depends on how the edge is drawn, and can be too low. Down the middle, the trailer
  in examples/semi.json is 2.13 m over its fence, but 1.74 m if that has a point every meter, and with
  more points the cab is named as the tightest spot. The alternative is how far the edge would have to
  be moved back.

## Rules that must always hold
1. A hitch never stretches or comes apart.
2. The leader never turns tighter than its limit.
3. A route is marked clear only if every unit stays inside the edges at every step, all the way
   through the bend.
4. If a route isn't clear, the first unit and step that offend are the ones named, hits included.
5. Adjusting the leader's line never makes things worse than steering down the middle.
6. The picture shows the same run that the report judges.
7. My plan is never overwritten by its picture.
8. On a clear route, no two bodies that are apart when the train is straight touch at any step.

## Other rules
- Touching an edge counts as crossing it, and so does a drawbar or a hitch that's over one.
- Units are numbered from 1, which is the leader, and steps from 0, which is the start. If two units
  first offend at the same step, the one nearer the front is named.
- A hit is the offense of the unit that's later in the train. If it hits several, the one nearest the
  front is named. If it also crosses an edge, is off the road or jackknifes at that step, that's said
  instead.
- The middle of the road is the line that's as far from one edge as from the other. A swing of less
  than 0.1 m isn't reported, and if steering down the middle has the margin, the line isn't adjusted.
- The train starts midway between the edges' starts, even if the road narrows to one side just after
  them. The middle then runs from there to join that line.
- Steering down the middle looks ahead by 1 m plus 0.6 of the turn radius, so a leader with a large
  radius cuts corners even with `--middle`.
- Clearance is held to the margin to the nearest centimeter, as both are reported. If the margin
  isn't reached, the roomiest line that was found is used, and the report says so.
- If no line is clear, the one that's shown keeps the leader inside and lets the tail cut the corner,
  where that's possible and better than steering down the middle.
- "Over an edge" is how far the unit would have to move to get off the piece of edge that it's
  deepest on, or how far a corner of it is from the road, whichever is more.
- An edge may run out and back along one line, as round the end of a fence.
- Past each end, the road carries on midway between the two edges' directions there. If it would then
  run into itself, as beside a fence, it follows one edge's direction at both ends. An edge whose end
  meter comes back to where it began has no direction there, and the other edge's is used.
- A plan is refused if its edges cross or come within about 0.2 m of each other, or if the road runs
  into itself when it's carried on past its ends for a little more than the train's length. So a
  lap has to be drawn with a gap between its end and its start. A crossing that's exactly at a corner
  of an edge may be accepted, if it leaves a way through. Units still have to miss all of both edges.
- If a trailer overhangs the leader, its front is the train's nose, which starts at the entry.
- A rounded corner is made of straight pieces that are within a millimeter of its arc.
- The animation pauses at the tightest spot, and a viewer that can't animate shows the train there.
- The picture is saved whether or not the route is clear, and replaces any file of that name but the
  plan.
