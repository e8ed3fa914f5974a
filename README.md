# Trailers Around the Hairpin

The tail of a train cuts the corner, whether it's a tractor with wagons or a dog team with a sled. This
command tells an event planner whether such a train can get round a bend, and how wide its leader has
to swing. You describe the train and the bend in a *plan*. The command drives the train through, adjusts
the leader's line to gain clearance, and prints a report. It can also save an animated picture of the
wheel tracks, the swept ground and the tightest spot.

## A first run
This plan, examples/hayride.json, takes a tractor and three wagons round a hairpin. Lengths are in
meters, x runs east and y runs north.

```json
{
  "title": "Hay ride at the mill hairpin",
  "turn_radius": 4.2,
  "margin": 0.3,
  "units": [
    {"name": "tractor", "look": "tractor", "length": 3.8, "width": 2.0, "axle": 2.9, "hitch": 0.2},
    {"name": "first wagon", "look": "wagon", "length": 4.5, "width": 2.2, "axle": 2.9, "drawbar": 1.3, "hitch": 0.2},
    {"name": "second wagon", "look": "wagon", "length": 4.5, "width": 2.2, "axle": 2.9, "drawbar": 1.3, "hitch": 0.2},
    {"name": "last wagon", "look": "wagon", "length": 4.5, "width": 2.2, "axle": 2.9, "drawbar": 1.3}
  ],
  "left_edge": [[0, 0], [30, 0, 4], [30, 8.5, 4], [4, 14]],
  "right_edge": [[0, -5.5], [37, -5.5, 9], [37, 12.6, 9], [5.1, 19.4]]
}
```

From the top of the project, build the command and run it on that plan:

    stet build -o tmp/hairpin
    tmp/hairpin examples/hayride.json tmp/hayride.svg

It saves the picture, which plays in a web browser, and prints this report:

    Hay ride at the mill hairpin
    CLEAR: every unit stays inside the edges from step 0 to step 990.
    Tightest spot: unit 4 (last wagon) is 0.31 m from the left edge at step 683, near (28.9, 8.0).
    Swing: the leader goes 1.42 m right of the middle at step 473, and 0.37 m left of the middle at step 706.
    Tightest turn: a radius of 6.05 m, where the leader's limit is 4.20 m.
    Without adjusting: steered down the middle, unit 4 (last wagon) gets 1.44 m over the left edge.
    Least clearance of each unit:
      unit 1 (tractor): 0.32 m from the right edge at step 482
      unit 2 (first wagon): 0.54 m from the right edge at step 601
      unit 3 (second wagon): 0.83 m from the right edge at step 346
      unit 4 (last wagon): 0.31 m from the left edge at step 683

A *unit* is the leader or one of its trailers, and a *step* is 0.1 m of the leader's travel. A *swing* is
how far the leader's axle is from the middle of the road.

The report says NOT CLEAR if a unit touches an edge, an obstacle or another unit, jackknifes, or doesn't
get through. It then names the first unit and step at fault. That means that the search found no clear
line, which doesn't prove that there's none.

Leave out the picture's name if you only want the report. Add `--middle` to steer down the middle of the
road without adjusting. The exit code is 0 if the route is clear, 1 if it isn't, 2 for a mistake in the
command or the plan, and 3 if the report or the picture couldn't be written.

The folder examples/ also has a dog team, a truck that doesn't fit, and a market with obstacles.

## Writing a plan
A plan is a JSON file with these fields.

| Field | Meaning |
|-|-|
| `title` | This heads the report and the picture. It's optional. |
| `turn_radius` | This is the leader's tightest turn, as the radius that the middle of its axle follows. |
| `margin` | The leader swings out to gain this much clearance. It's 0.5 if left out. A wide one, up to 100, asks for all the room there is. A route with less is still clear, and the report says that it's short. |
| `units` | This lists the leader, and then each trailer. |
| `left_edge`, `right_edge` | Each lists an edge's corners in the order of travel, as `[x, y]`, or as `[x, y, radius]` to round one off. No number may be beyond ±10,000. |
| `obstacles` | This lists what stands in the way. It's optional. |

Nothing is checked between one step and the next, when a swinging corner can clip a post unseen. So ask
for a margin of at least 0.1 m, and more for a long unit that turns almost on the spot.

### The units
Each unit is a rectangle on one fixed axle. Enter a wagon whose front axle steers as two units: a short
one for that axle, and then the body.

| Field | Meaning |
|-|-|
| `name` | The report calls the unit by this name. |
| `length`, `width` | These give the size of its body, each from 0.2 to 100. |
| `axle` | Its fixed (rear) axle is this far behind its front. For runners or dogs, use their middle. |
| `drawbar` | A trailer is hitched this far ahead of its front. It's negative for a semitrailer's kingpin, and 0 if left out. |
| `hitch` | The next unit is hitched this far behind its rear. It's negative for a fifth wheel, and 0 if left out. |
| `max_fold` | A trailer jackknifes if it turns more than this many degrees against the unit ahead. It's 90 if left out. |
| `look` | This may be `tractor`, `truck`, `trailer`, `wagon`, `dogs` or `sled`. It's optional, and only changes the drawing. |

### The road
The train starts straight, in the middle of the road, with its nose at the start of the edges. So draw
enough of the approach for it to swing out. It goes forward only, and slowly enough not to slide.

Past each end, the road carries straight on. So draw the first and last meter of each edge the way that
the road really goes on.

### Obstacles
An obstacle is something that the train has to miss, such as a tree, a parked van or a crowd. It takes
up all the ground within `radius` of its `points`. The radius is from 0 to 100, and 0 if left out.

```json
"obstacles": [
  {"name": "oak", "points": [[15, 0]], "radius": 0.5},
  {"name": "crowd", "points": [[10, -5], [20, -5]], "margin": 1.2}
]
```

One point is a post, two are a straight barrier, and three or more are a filled outline, which may be
concave but can't cross itself. Obstacles may overlap each other or an edge, or be off the road.
Adjusting chooses the side to pass each one on, while `--middle` steers as if they weren't there. The
report numbers them from 1, and ends with each one's least clearance.

An obstacle may have its own `margin`, from 0 to 100, which counts if it's more than the plan's, to the
centimeter. Adjusting then aims to keep every unit, drawbar and hitch that far from it, and still aims
for the plan's margin from everything else. On a clear route, with or without `--middle`, the report and
the picture have a line for each obstacle whose own margin is missed. Such a line reads like this:

    Margin: obstacle 2 (crowd) has 0.50 m, where 1.20 m was asked for.

## Known limits
- The search can miss a line that has ample room, as it does for a tug with 12 carts round a fence.
- A narrow gate that's off the middle can leave another obstacle short of the plan's margin, though
  there's room for it.
- A lone leader with a very tight turn may drive a loop before a post that has its own margin, and the
  swing that's reported is then wrong.
- Long names can run off the picture, and cut a step's number short. The report is right.
- A lane that ends at a T-junction is refused, as if its edges were in the wrong order.
- A blocked route can be slow. One with seven units among three obstacles took 83 seconds.

## How long it takes
A bend takes a second or two. The time grows with the road and faster with the train, so 21 units on
a kilometer of switchbacks take about two minutes. Edges with thousands of points slow it too.

A few obstacles usually add little. They add more if a margin can't be had, or in a wide yard. A road
with 500 posts takes about 20 seconds, or three or four minutes if they all miss their own margins. A
ragged outline of 1,000 corners that stands on the middle takes about 40 seconds.

A route that isn't clear may take twice as long with a margin other than the default, since the default
is then tried too.

## The finer points
**What counts as a hit.** A unit *hits* an obstacle if its body, drawbar or hitch touches it. Two bodies
that are more than 1 mm apart when the train is straight must never touch, whether or not they're
neighbors. If they do, the rear one hits the other. Drawbars and hitches don't count for that, and other
pairs, such as a semitrailer and its cab, are held by `max_fold` alone. Adjusting steers to avoid such a
hit, as it does a jackknife, but clearances and margins only concern the edges and obstacles.

**How far a unit is over something.** A unit is *over* an edge by the shortest distance that it would
have to be moved, with its drawbar and hitch and without turning, to stand clear of that whole edge on
the road's side. Either side of a fence will do. The place that's named is where it would then rest
against the edge. So if it's jammed between two stretches of one edge, the figure is the distance to
where there's room for it. If there's none, the figure is how far its farthest corner is from the road.
A unit is over an obstacle by the shortest such move, in any direction, that frees it from that one alone.

**The room that an obstacle's own margin may take.** Adjusting only gives it room that's spare. It won't
give up a clear route, or the plan's margin in any place that has it, or make the tightest spot any
tighter than it is on a clear route down the middle. So in a lane that's as tight on the kerb's side as
on the crowd's, the line stays in the middle. It usually does so too if the tightest spot is a gate
that's centered on the middle.

**Which way the road carries on.** An edge's direction at each end is that of the straight line between
that end and the point 1 m along it, once corners are rounded. If the edge is shorter than that, its
other end is used.

**Which files the picture replaces.** It replaces an existing file only if that's empty or begins with
`<svg`, whatever its name. A link counts as the file that it leads to. Any other file is left as it is,
with no report and an exit code of 2. New files, devices and pipes, such as /dev/stdout, are simply
written.

## What's proved
Stet's prover shows that the rules below hold for every plan, whenever the command gives an answer. What
is "only tested" has been tried on examples or random plans. Four gaps apply to all of the rules:

- It isn't proved that the command never crashes, or that it accepts every good plan.
- The rules are about each step, and not what happens between one step and the next.
- Measuring a clearance, a swing or a trailer's fold is only tested. The rules use those figures as
  they're measured.
- The report's words and figures, and the picture's shapes, are only tested.

**The plan**
- The run uses your units, turn radius, edges, obstacles and margins. Reading the JSON, rounding the
  corners, carrying the road on past its ends and refusing an outline that crosses itself are only
  tested.

**The train**
- It starts straight and midway across the road, with the leader's nose at or before the start of both
  edges. That no trailer starts past there is only tested.
- No hitch stretches by more than a micrometer, and no trailer's axle slides sideways.
- At every step, the leader moves 0.1 m the way that it points. It never turns tighter than its limit,
  to 5 micrometers a step.

**The verdict**
- On a clear route, no unit, drawbar or hitch touches an edge, and every unit ends up past the end of
  both edges. Catching a unit that's wholly off the road is only tested.
- On a clear route, no unit, drawbar or hitch comes within an obstacle's radius of its post, barrier or
  outline. Catching a unit that's wholly inside an outline is only tested.
- On a clear route, no trailer folds past its `max_fold`, and no two bodies touch that have to keep
  apart. Working out which pairs those are is only tested.
- Any other verdict has the first step and unit to fail one of those checks, and a check that it fails.
  That such a unit really touches something, and isn't a false alarm, is only tested.
- If that unit has several faults, an edge is named before an obstacle, and an obstacle before a
  jackknife or a hit on a unit. Of several obstacles or units, the lowest number is named. The rest of
  the order is only tested.

**Adjusting**

That it gains any room at all, and that steering down the middle follows the middle, are only tested.
- A route that's clear down the middle stays clear.
- A route that's clear with the default margin is clear with any other.
- The tightest spot is never tighter than it is down the middle, except to make a route clear.
- A line is first found with the obstacles left out. If it's clear with them in place, the adjusted
  route is clear. That it's the very line you'd get by deleting them, and that obstacles which it misses
  don't change its verdict, are only tested.
- Making room for obstacles' own margins keeps a clear line clear, and a line that has the plan's margin
  everywhere keeps it. Otherwise the new line is checked on every run, and only used if it keeps that
  margin from each obstacle, and each 10 cm of edge or rim, where the old one had it. The check itself
  is only tested.
- No such room is made unless an obstacle's margin is more than the plan's. That a smaller one changes
  nothing else is only tested.

**The report and the picture**
- An obstacle gets a "Margin" line just when the route is clear, its margin is more than the plan's, and
  its clearance is less than its margin, each to the centimeter.
- The report, the picture and the exit code all come from one run. Once the output is written, the exit
  code is 0 for a clear route and 1 for any other.
- The only file that's written is the picture, after a check that it isn't your plan, and that any file
  of that name is empty or begins with `<svg`. Another program could still change the file between the
  check and the save. That standard output and standard error are added to, and so need no such check,
  is only tested.

## What else is tested
- Verdicts and clearances are compared with a plain model (src/model.tests), on random trains and
  roads, hits and obstacles included. The swings only have examples.
- For random units on smooth, ragged and fenced turns, a move as long as the depth that's reported
  frees the unit at the place that's named, and no shorter one that's tried does. Extra points along
  the edges change the depth by less than a millimeter.
- For random posts, barriers and outlines, the move that's reported frees the unit at the place that's
  named, and no shorter one that's tried does.
- Trailers' paths are compared with the exact circle and tractrix.
- The search finds a good line on several bends, steers out of jackknifes and hits, and turns round in
  yards of up to 200 m. On random hairpins and yards, it never takes a train that's inside the edges to
  be over one.
- With a wide margin, it gets all the room that a random field gate has, to 5 cm, and makes no loop.
- The search that chooses a side for each obstacle gets to the end of random open lanes, with turn radii
  from 0.2 to 10,000 m.
- Adjusting steers round posts, islands and cars, takes the farther side where the nearer is blocked or
  lacks the margin, and isn't lured into a pocket. It may miss a way that has only a few centimeters to
  spare.
- It gives a crowd its own margin or all the room that's spare, goes round the other side for it, and
  shares the room between obstacles that can't all have theirs. It may fall a few centimeters short of
  a margin that only just fits.
- The clearance from each 10 cm of edge is compared with the plain model, and those from a random
  obstacle's rim with its own least clearance.
- On random roads with uneven ends, the middle is unbroken and as far from one edge as from the other.
- Plans that make no road are refused, and random turns round a fence are accepted. On edges whose
  ends wander at random, the road carries on the way that their first and last meters run.
- The report says that the margin is missed just when its own figures show that.
- test/picture.py replays the saved animation, and holds it, the tracks, the swept ground and the
  markers for the tightest spot and the first offense to the plan and the report, with geometry of its
  own. It does the same for the obstacles, their names and the swept ground on them.

The ranges that keep rounding small, such as every axle being within 10,000 km of the origin, are checked
as the program runs.

## Working on the code
A run starts in src/main.stet. It reads the plan (src/plan.stet), chooses a line (src/study.stet), and
shows it (src/report.stet and src/picture/). Every line is judged by src/verdict.stet and measured by
src/clearance.stet. The top of src/adjust/adjust.stet lists the stages of the search.

A module's tests are beside it, and those of the whole command are in src/command/. Before a change
lands, run `stet prove --thorough` and then `stet test --thorough --scripts`. The scripts in slow/ try
the largest plans, and each says how to run it. To make a copy for others to use, run
`stet release -o out/hairpin`, which takes some minutes, since it proves and tests everything first.
