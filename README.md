# Trailers Around the Hairpin

Drives a leader and its trailers round a bend, finds how wide the leader must swing, and says whether
every unit stays inside the edges and misses any obstacles. It can save an animated SVG with the
wheel tracks, the swept ground and the tightest spot, which plays in a browser.

    stet release -o out/hairpin
    out/hairpin examples/hayride.json hayride.svg

That prints this, and then the least clearance of each unit:

    Hay ride at the mill hairpin
    CLEAR: every unit stays inside the edges from step 0 to step 990.
    Tightest spot: unit 4 (last wagon) is 0.31 m from the left edge at step 683, near (28.9, 8.0).
    Swing: the leader goes 1.42 m right of the middle at step 473, and 0.37 m left of the middle at step 706.
    Tightest turn: a radius of 6.05 m, where the leader's limit is 4.20 m.
    Without adjusting: steered down the middle, unit 4 (last wagon) gets 1.44 m over the left edge.

Leave out the picture's name for just the report. With `--middle`, the line isn't adjusted. The exit
code is 0 if the route is clear, 1 if it isn't, 2 for a mistake in the command or the plan, and 3 if
output was lost. examples/ also has a dog team, a truck that doesn't fit, and a market with obstacles.

The picture replaces an existing file only if that's empty or begins with `<svg`, whatever its name. A
link counts as the file that it leads to. Any other file is left as it is, with no report and an exit
code of 2. New files, devices and pipes, such as /dev/stdout, are simply written.

A bend takes a second or two. The time grows with the road and faster with the train, so 21 units on
a kilometer of switchbacks take about two minutes. Edges with thousands of points slow it too. A few
obstacles add little, or some seconds if the margin can't be had, and more in a wide yard. 500 posts
take about 20 seconds, and a ragged outline of 1,000 corners that stands on the middle about 40.
Obstacles' own margins add a second or so, or up to ten if they can't be had. 500 posts that all miss
theirs take three or four minutes. A route that isn't clear may take twice as long with a margin other
than the default, since the default is then tried too.

## The plan
Lengths are in meters. x runs east and y runs north.

```json
{
  "title": "Quad and cart at the gate",
  "turn_radius": 3,
  "margin": 0.2,
  "units": [
    {"name": "quad", "length": 2, "width": 1.2, "axle": 1.6, "hitch": 0.1},
    {"name": "cart", "look": "wagon", "length": 3, "width": 1.4, "axle": 1.8, "drawbar": 1}
  ],
  "left_edge": [[0, 3], [10, 3, 1], [10, 12]],
  "right_edge": [[0, 0], [13, 0], [13, 12]]
}
```

| Field | Meaning |
|-|-|
| `turn_radius` | The leader's tightest turn, as the radius that the middle of its axle follows |
| `margin` | The clearance to swing out for. It's 0.5 if left out. A wide one, up to 100, asks for all the room there is |
| `units` | The leader, and then each trailer. A unit is a rectangle, with a `length` and a `width` from 0.2 to 100 |
| `axle` | How far behind the unit's front its fixed (rear) axle is. For runners or dogs, use their middle |
| `drawbar` | How far ahead of a trailer's front it's hitched. It's negative for a semitrailer's kingpin, and 0 if left out |
| `hitch` | How far behind the unit's rear the next one is hitched. It's negative for a fifth wheel, and 0 if left out |
| `max_fold` | How many degrees a trailer can turn against the unit ahead before it jackknifes. It's 90 if left out |
| `look` | Optionally `tractor`, `truck`, `trailer`, `wagon`, `dogs` or `sled`. It only changes the drawing |
| `left_edge`, `right_edge` | Each edge's corners in the order of travel, as `[x, y]`, or as `[x, y, radius]` to round one off. No number may be beyond ±10,000 |
| `obstacles` | Optionally, what stands in the way, each as `{"name": "oak", "points": [[33, 7]], "radius": 0.5}`, and perhaps with its own `margin` |

Enter a wagon whose front axle steers as two units: a short one for that axle, and then the body.

The train starts straight, in the middle of the road, with its nose at the start of the edges. So draw
enough of the approach for it to swing out. It goes forward only, and slowly enough not to slide. A
step is 0.1 m of the leader's travel. A swing is how far the leader's axle is from the middle of the
road.

Past each end, the road carries straight on. An edge's direction there is that of the straight line
between its end and the point 1 m along it, once corners are rounded, or its other end if it's shorter
than that. So draw the first and last meter the way that the road really goes on.

Two bodies that are more than 1 mm apart when the train is straight must never touch, whether or not
they're neighbors. If they do, the rear one *hits* the other, and the route isn't clear. Other pairs,
such as a semitrailer and its cab, are held by `max_fold` alone. Drawbars and hitches don't count
here, and clearances and the margin only concern the edges and obstacles. Adjusting steers to avoid a
hit, as it does a jackknife.

How far a unit is *over* an edge is the shortest distance that it would have to be moved, with its
drawbar and hitch and without turning, to stand clear of that whole edge on the road's side. Either
side of a fence will do. The place that's named is where it would then rest against the edge. So if
it's jammed between two stretches of one edge, the figure is the distance to where there's room for
it. If there's none, the figure is how far its farthest corner is from the road.

An obstacle is all the ground within `radius` of its `points`. The radius is from 0 to 100, and 0 if
left out. One point is a post, two are a straight barrier, and three or more are a filled outline,
which may be concave but can't cross itself. Obstacles are numbered from 1, and may overlap each other
or an edge, or be off the road. A unit *hits* one if its body, drawbar or hitch touches it. It's *over*
one by the shortest move, without turning and in any direction, that frees it from that one alone. The
report ends with each obstacle's least clearance. Adjusting chooses the side to pass each one on, while
the middle of the road and `--middle` take no notice of them.

An obstacle may have its own `margin`, from 0 to 100, which counts if it's more than the plan's, to the
centimeter. Adjusting then aims to keep every unit, drawbar and hitch that far from it, and still aims
for the plan's margin from everything else. It only uses room that's spare: it won't give up a clear
route, or the plan's margin in any place that has it, or make the tightest spot any tighter than it is
on a clear route down the middle. So in a lane that's as tight on the kerb's side as on the crowd's, the
line stays in the middle, as it usually does if the tightest spot is a gate that's centered on the middle.
Clearances are still the true distances. On a clear route, with or without `--middle`, the report and
the picture have a line for each obstacle whose own margin is missed:

    Margin: obstacle 1 (crowd) has 0.50 m, where 1.20 m was asked for.

NOT CLEAR means that the search found no clear line, which doesn't prove that there's none.

## Known limits
- The search can miss a line that has ample room, as it does for a tug with 12 carts round a fence.
- A narrow gate that's off the middle can leave another obstacle short of the plan's margin, though
  there's room for it.
- A lone leader with a very tight turn may drive a loop before a post that has its own margin, and the
  swing that's reported is then wrong.
- Long names can run off the picture, and cut a step's number short. The report is right.
- A lane that ends at a T-junction is refused, as if its edges were in the wrong order.
- A blocked route can be slow. One with seven units among three obstacles took 83 seconds.

## What's proved
These hold whenever the command gives an answer. Four gaps apply to all of them:

- It isn't proved that the command never crashes, or that it accepts every good plan.
- Nothing is checked between one step and the next, when a swinging corner can clip a post unseen. So
  leave a margin of 0.1 m at least, and more for a long unit that turns almost on the spot.
- Measuring a clearance, a swing or a trailer's fold is only tested. The rules use those figures as
  they're measured.
- The report's words and figures, and the picture's shapes, are only tested.

**The plan**
- The run uses your units, turn radius, edges, obstacles and margins. Reading the JSON, rounding the
  corners, carrying the road on past its ends and refusing an outline that crosses itself are only
  tested.

**The train**
- It starts straight and midway across the road, with the leader's nose at or before the start of both
  edges. That no trailer starts past there is only tested.
- No hitch stretches by more than a micrometer, and no trailer's axle slides sideways.
- At every step, the leader moves 0.1 m the way that it points. It never turns tighter than its limit,
  to 5 micrometers a step.

**The verdict**
- On a clear route, no unit, drawbar or hitch touches an edge, and every unit ends up past the end of
  both edges. Catching a unit that's wholly off the road is only tested.
- On a clear route, no unit, drawbar or hitch comes within an obstacle's radius of its post, barrier or
  outline. Catching a unit that's wholly inside an outline is only tested.
- On a clear route, no trailer folds past its `max_fold`, and no two bodies touch that have to keep
  apart. Working out which pairs those are is only tested.
- Any other verdict has the first step and unit to fail one of those checks, and a check that it fails.
  That such a unit really touches something, and isn't a false alarm, is only tested.
- If that unit has several faults, an edge is named before an obstacle, and an obstacle before a
  jackknife or a hit on a unit. Of several obstacles or units, the lowest number is named. The rest of
  the order is only tested.

**Adjusting**

That it gains any room at all, and that steering down the middle follows the middle, are only tested.
- A route that's clear down the middle stays clear.
- A route that's clear with the default margin is clear with any other.
- The tightest spot is never tighter than it is down the middle, except to make a route clear.
- A line is first found with the obstacles left out. If it's clear with them in place, the adjusted
  route is clear. That it's the very line you'd get by deleting them, and that obstacles which it misses
  don't change its verdict, are only tested.
- Making room for obstacles' own margins keeps a clear line clear, and a line that has the plan's margin
  everywhere keeps it. Otherwise the new line is checked on every run, and only used if it keeps that
  margin from each obstacle, and each 10 cm of edge or rim, where the old one had it. The check itself
  is only tested.
- No such room is made unless an obstacle's margin is more than the plan's. That a smaller one changes
  nothing else is only tested.

**The report and the picture**
- An obstacle gets a "Margin" line just when the route is clear, its margin is more than the plan's, and
  its clearance is less than its margin, each to the centimeter.
- The report, the picture and the exit code all come from one run. Once the output is written, the exit
  code is 0 for a clear route and 1 for any other.
- The only file that's written is the picture, after a check that it isn't your plan, and that any file
  of that name is empty or begins with `<svg`. Another program could still change the file between the
  check and the save. That standard output and standard error are added to, and so need no such check,
  is only tested.

## What else is tested
- Verdicts and clearances are compared with a plain model (src/model.tests), on random trains and
  roads, hits and obstacles included. The swings only have examples.
- For random units on smooth, ragged and fenced turns, a move as long as the depth that's reported
  frees the unit at the place that's named, and no shorter one that's tried does. Extra points along
  the edges change the depth by less than a millimeter.
- For random posts, barriers and outlines, the move that's reported frees the unit at the place that's
  named, and no shorter one that's tried does.
- Trailers' paths are compared with the exact circle and tractrix.
- The search finds a good line on several bends, steers out of jackknifes and hits, and turns round in
  yards of up to 200 m. On random hairpins and yards, it never takes a train that's inside the edges to
  be over one.
- With a wide margin, it gets all the room that a random field gate has, to 5 cm, and makes no loop.
- The search that chooses a side for each obstacle gets to the end of random open lanes, with turn radii
  from 0.2 to 10,000 m.
- Adjusting steers round posts, islands and cars, takes the farther side where the nearer is blocked or
  lacks the margin, and isn't lured into a pocket. It may miss a way that has only a few centimeters to
  spare.
- It gives a crowd its own margin or all the room that's spare, goes round the other side for it, and
  shares the room between obstacles that can't all have theirs. It may fall a few centimeters short of
  a margin that only just fits.
- The clearance from each 10 cm of edge is compared with the plain model, and those from a random
  obstacle's rim with its own least clearance.
- On random roads with uneven ends, the middle is unbroken and as far from one edge as from the other.
- Plans that make no road are refused, and random turns round a fence are accepted. On edges whose
  ends wander at random, the road carries on the way that their first and last meters run.
- The report says that the margin is missed just when its own figures show that.
- test/picture.py replays the saved animation, and holds it, the tracks, the swept ground and the
  markers for the tightest spot and the first offense to the plan and the report, with geometry of its
  own. It does the same for the obstacles, their names and the swept ground on them.

The ranges that keep rounding small, such as every axle being within 10,000 km of the origin, are checked
as the program runs.
