# Notes

## Rules that must always hold
1. A hitch never stretches or comes apart.
2. The leader never turns tighter than its limit.
3. A route is marked clear only if, at every step and all the way through the bend, every unit stays
   inside the edges, no unit, drawbar or hitch touches an obstacle, and no two bodies touch that are
   apart when the train is straight.
4. If a route isn't clear, the first unit and step that offend are the ones named, hits and
   obstacles included.
5. Adjusting the leader's line never makes things worse.
   - A route that's clear down the middle stays clear. The tightest spot is never any tighter than it
     is down the middle, by however little, except to make a route clear.
   - An obstacle's own margin comes after that, and never costs a clear route. Wherever the line would
     have the plan's margin without obstacles' own, it still has it with them, to the centimeter. That
     goes for each obstacle, and each 10 cm of an edge or of an obstacle's rim, with the two sides of a
     fence or a barrier counted separately. Where the plan's margin is missed anyway, the tightest spot
     may lose up to a twentieth of its room.
6. A route that's clear with the default margin is clear with any other.
7. If a plan is clear without its obstacles, on a line that misses them all, it's clear with them.
8. On a clear route, an obstacle gets its own "Margin" line just when it has less than its own
   margin, and that's more than the plan's.
9. A plan with no obstacle margin above the plan's gets the same report and picture as it would with
   those margins left out.
10. For the same run, extra points along a straight piece of edge don't change how far a unit is over it.
11. The picture shows the same run that the report judges.
12. A picture never replaces a file that has anything but a picture in it, such as a plan.

## Other rules
- Touching an edge counts as crossing it, and so does a drawbar or a hitch that's over one.
- Units are numbered from 1, which is the leader, and steps from 0, which is the start. If two units
  first offend at the same step, the one nearer the front is named.
- Of one unit's faults at one step, the first of these is said: it crosses an edge, is off the road,
  hits an obstacle, jackknifes, or hits a unit.
- An obstacle's name can't be blank. Its outline may repeat a point, touch itself or have no area,
  but is refused if it passes through itself, even at a corner, or goes round twice.
- Clearances that are the same to a tenth of a millimeter are a tie. An edge is then named before an
  obstacle, and a lower number before a higher, across all steps and units. For one obstacle, it's
  then the unit nearer the front, and that unit's first such step.
- The middle of the road is the line that's as far from one edge as from the other. It takes no
  notice of obstacles, and nor does the start. A swing of less than 0.1 m isn't reported.
- The train starts midway between the edges' starts, even if the road narrows to one side just after
  them. The middle then runs from there to join that line.
- Steering down the middle looks ahead by 1 m plus 0.6 of the turn radius, so a leader with a large
  radius cuts corners even with `--middle`.
- If steering down the middle has the plan's margin and each obstacle's own, the line isn't adjusted.
  Nor do obstacles change a line that already has both margins from them.
- Clearance is held to the margin to the nearest centimeter, as both are reported. If the margin
  isn't reached, the roomiest line that was found is used.
- Where a wide margin is missed, the rest of the road still gets what it can of it, so long as the
  tightest spot keeps its room to the centimeter.
- If obstacles can't all have their own margins, they share the room that there is. One that's
  farther off, or asks for more, gives way to the others.
- If no line is clear, the one that's shown keeps the leader inside and lets the tail cut the corner,
  where that's possible and better than steering down the middle. Obstacles' own margins don't change it.
- If an obstacle blocks the road by more than 0.3 m, the line that's shown runs into it and misses all
  else that it can. But if that's any deeper than steering down the middle, as it may be for a wall
  right across the road, the middle is shown.
- A unit that's over both edges is reported for the one that takes the longer move. One that's right
  off the road is over the nearer edge.
- If no move frees a unit from an edge, as when a trailer lies across a hairpin, the place that's named
  is the nearest point of the edge to the corner that's farthest from the road.
- An edge may run out and back along one line, as round the end of a fence.
- Past each end, the road carries on midway between the two edges' directions there. If it would then
  run into itself, as beside a fence, it follows one edge's direction at both ends. An edge whose end
  meter comes back to where it began has no direction there, and the other edge's is used.
- A plan is refused if its edges cross or come within about 0.2 m of each other, or if the road runs
  into itself when it's carried on past its ends for a little more than the train's length. So a
  lap has to be drawn with a gap between its end and its start. A crossing that's exactly at a corner
  of an edge may be accepted, if it leaves a way through. Units still have to miss all of both edges.
- If a trailer overhangs the leader, its front is the train's nose, which starts at the entry.
- A rounded corner is made of straight pieces that are within a millimeter of its arc.
- The map takes in the whole of each obstacle that touches the road, which includes the straights past
  its ends. Any other is seen only as far as it's in view.
- The animation pauses at the tightest spot, and a viewer that can't animate shows the train there.
- The picture is saved whether or not the route is clear. A file that isn't empty and can't be read
  isn't replaced.
- /dev/stdout and /dev/stderr are added to, even if the shell has sent them to a file with other things
  in it. A link of your own to either counts as that file.
