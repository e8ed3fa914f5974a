# Notes

## Open questions about the spec
- **Is a jackknife a failure?** The spec only speaks of the edges. But a line that folds a trailer
  against the unit ahead can't be driven, so such a route isn't marked clear.
- **What lies beyond the ends of the edges?** The spec doesn't say. The road is taken to carry
  straight on, so that the whole train can be driven through all that was drawn.
- **How much clearance is enough?** The spec gives no figure. Any gap counts as clear, and the leader
  swings only as wide as it must to gain the plan's `margin`.

## Rules that must always hold
1. A hitch never stretches or comes apart.
2. The leader never turns tighter than its limit.
3. A route is marked clear only if every unit stays inside the edges at every step, all the way
   through the bend.
4. If a route isn't clear, the first unit and step that offend are the ones named.
5. Adjusting the leader's line never makes things worse than steering down the middle.
6. The picture shows the same run that the report judges.
7. My plan is never overwritten by its picture.
