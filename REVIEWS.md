# Reviews
Bugs 3, 6 and 8 are still open. Bugs 1, 2, 5 and 7 are fixed, and the picture no longer replaces another
plan. Bug 4's plan is now CLEAR, though by only 0.03 m.

## 2027-01-08, at 8d7022a
Four bugs, all in plans with obstacles. None of them makes a false CLEAR.

### Bugs, worst first
Where a plan below has no `units`, give it those of examples/hayride.json.

**1. A small leader with a wide turn crashes the program, on some lengths of road.**

```json
{"turn_radius": 8, "margin": 0.3,
 "units": [{"name": "kart", "length": 1.8, "width": 0.8, "axle": 1.4}],
 "left_edge": [[0, 6], [26, 6]], "right_edge": [[0, 0], [26, 0]],
 "obstacles": [{"name": "post", "points": [[10, 3]], "radius": 0.2}]}
```

- Right: CLEAR, with 0.30 m from the post. That's the answer if the lane is 25 or 27 m long.
- Did: exit 101, with no report, and `stopped: Where at src/adjust/scout.stet:128 (not a valid Pose)`.
- It also stops on a lane of 29 m, and with a 0.6 m leader and a turn radius of 3 m on lanes of 24, 33
  and 42 m. In all, 12 of 1,500 such lanes with a small leader and one post stopped it.

**2. A narrow gate anywhere on the road lets a crowd take the plan's margin from what's opposite it.**

```json
{"turn_radius": 4.2, "margin": 0.3,
 "left_edge": [[0, 8], [110, 8]], "right_edge": [[0, 0], [110, 0]],
 "obstacles": [
  {"name": "crowd", "points": [[40, 2.4], [52, 2.4]], "margin": 1.2},
  {"name": "post", "points": [[46, 5.6]]},
  {"name": "right gate", "points": [[100, 0], [100, 2.85]]},
  {"name": "left gate", "points": [[100, 8], [100, 5.15]]}]}
```

- Right: the crowd gets 0.70 m and the post 0.30 m, as they do with the gate at x = 10. The ticket says
  that adjusting "still aims for the plan's margin" from the other obstacles, and README.md that it
  "only uses room that's spare". NOTES.md allows a loss only at the tightest spot, which is the gate,
  54 m on. Without the crowd's margin, the post has 0.50 m.
- Did: the crowd gets 0.70 m and the post **0.19 m**. Only the list at the end of the report shows it,
  since the plan's "Margin" line is there for the gate anyway. The leader also swings 2.16 m and goes
  to full lock, where a shift of 0.2 m would do.
- In 36 of 60 runs with a gate, and a barrier opposite a crowd, the barrier lost the plan's margin. At
  worst it went from 0.50 to 0.10 m, with the gate 4 m before it.

**3. A nimble leader drives a full circle before a post that has its own margin, and the swing is false.**

```json
{"turn_radius": 0.5, "margin": 0.3,
 "units": [{"name": "mower", "length": 2, "width": 1.2, "axle": 1.6}],
 "left_edge": [[0, 8], [50, 8]], "right_edge": [[0, 0], [50, 0]],
 "obstacles": [{"name": "post", "points": [[20, 4]], "margin": 1.2}]}
```

- Right: one swerve of about 1.8 m, as it makes if the 1.2 m is the plan's margin instead. And on any
  line, a swing is "how far the leader's axle is from the middle of the road" (README.md).
- Did: CLEAR, on a line that loops right round in the straight lane before it passes the post. The
  report says "the leader goes 2.41 m right of the middle at step 219, and 2.38 m left of the middle at
  step 222". Those steps are 0.3 m apart, and the picture has the axle almost on the middle there. The
  real swing isn't reported.
- Seen with turn radii from 0.2 to 0.6 m, and only for a leader with no trailer.

**4. A hairpin is NOT CLEAR with a margin of 0.2, though the program finds 0.22 m when asked for more.**

```json
{"turn_radius": 4.2, "margin": 0.2,
 "left_edge": [[0, 8], [38, 8], [38, -8], [0, -8]], "right_edge": [[0, 0], [30, 0], [0, 0]],
 "obstacles": [
  {"name": "hurdle", "points": [[10.5, 2.5], [10.5, -0.5]]},
  {"name": "post", "points": [[30.5, -6]], "radius": 0.1},
  {"name": "pole", "points": [[35, 6.5]], "radius": 0.1}]}
```

- Right: CLEAR. The plan's mirror image is, with 0.21 m. So is the plan itself with a margin of 0.15,
  0.25 or 0.3. README.md says that the search can miss a way, but one with "only a few centimeters to
  spare", and this is 22 cm from touching.
- Did: "NOT CLEAR: unit 1 (tractor) hits obstacle 2 (post) at step 484", and 1.00 m over it. With the
  default margin of 0.5, it's CLEAR with just 0.03 m.

### For the owner to decide
README.md or NOTES.md names each of these.

- **A crowd gets no more room in an even lane.** Take the hay ride down a straight 4 m lane, with a
  crowd on one edge that asks for 1.2 m. It stays in the middle, 0.90 m from both, though 1.2 m and
  0.6 m would meet both margins. That's the case the ticket opens with. The report does say that the
  margin is missed. It also means that adding a narrow gate elsewhere can give a crowd *more* room: in
  bug 2's plan, it has 0.50 m without the gate and 0.70 m with it. This is NOTES.md's open question.
- **A corner can clip a post between two steps.** A van (6 by 2 m, axle 5, turn radius 3) runs with
  `--middle` between [[0,10],[20,10],[20,30]] and [[0,0],[30,0],[30,30]], past a post at [27.92,7.1].
  It's CLEAR by 0.03 m. Start both edges at x = 0.05, and it's 0.03 m over the post. README.md advises
  a margin of 0.1 m, but the report doesn't warn of this.
- **A few obstacles can take longer than README.md says.** Four at the hay ride's hairpin, where the
  margin can't be had, took 21 s, and 39 s with their own margins.

### What was tried
- 600 plans built round a known line, for seven trains, with up to nine obstacles and 0.1 to 0.3 m to
  spare. All were CLEAR, with every margin.
- 300 random lanes, corners, yards and hairpins, each also with another margin, and mirrored, turned and
  moved 10 km. The three verdicts always agreed. A clearance that differed led to bug 4.
- Turn radii from 0.2 to 10,000 m, and small leaders on lanes of each length from 20 to 80 m.
- Own margins at and past their limits, of the wrong type, and a hair above the plan's. On 1,500 gaps
  that were half a centimeter short, the "Margin" line always agreed with the printed figure.
- The same obstacle twice, one behind the start, walls past the exit, and one round the whole road.
- A 10 km lane, a 100 m wide yard, and crowds along both sides of 500 m, which took 35 s at most.
- Markup and control characters in names, a plan cut short, a picture given as the plan, and saving
  over the plan by its name, by both kinds of link, and through /dev/stdin.

## 2027-01-08, again, at b96ede2
This one looked at plans without obstacles, and at the picture. It found four more bugs, which are
numbered on from those above. Three call a route NOT CLEAR that has ample room. README.md warns that
the search may miss a line, but in each of these the program finds one itself, on a tighter road or
with another margin. None makes a false CLEAR.

### Bugs, worst first
Where a plan below has no `units`, give it those of examples/hayride.json.

**5. A train jackknifes when it turns round in an empty yard that's 80 m square.**

```json
{"turn_radius": 4.2, "margin": 0.3,
 "left_edge": [[0, 0], [30, 0], [0, 0]],
 "right_edge": [[0, -5], [30, -5], [30, -40], [110, -40], [110, 40], [30, 40], [30, 5], [0, 5]]}
```

- Right: CLEAR. Shrink the yard to 60 m (±30 for ±40, and 90 for 110), and it's CLEAR by 0.96 m, on a
  line that fits this yard too. Even a 20 m yard is CLEAR. In a separate simulation, a loop with a
  radius of 15 m has 1.38 m to spare, and folds no trailer more than 26 degrees.
- Did: "NOT CLEAR: unit 3 (second wagon) jackknifes at step 840". The line isn't adjusted, and the
  tractor turns at full lock, over 30 m from any wall. Margins of 0.5 and 1 do the same.
- So does the truck of examples/semi.json here, with its default margin, and a car with a caravan.

**6. A long train is NOT CLEAR round a fence, though it's CLEAR with 2 m less room.**

Repeat the cart, so that there are 12.

```json
{"turn_radius": 2, "margin": 0.3,
 "units": [{"name": "tug", "length": 2, "width": 1.1, "axle": 1.5, "hitch": 0.1},
  {"name": "cart", "length": 2, "width": 1.2, "axle": 1.5, "drawbar": 0.9, "hitch": 0.1}],
 "left_edge": [[0, 0], [30, 0], [0, 0]], "right_edge": [[0, -7], [40, -7], [40, 7], [0, 7]]}
```

- Right: CLEAR, with the margin, as it is with the end wall at x = 38 or 42. In a separate simulation,
  a half circle with a radius of 5.8 m has 0.48 m to spare.
- Did: "NOT CLEAR: unit 6 (cart) crosses the left edge at step 567", and a cart goes 1.47 m over it,
  while the tug keeps within 0.19 m of the middle. It's also NOT CLEAR with the wall at 39 or 41, and
  with margins of 0.1, 0.5 and 1.

**7. Asking for a wide margin loses the way through a field gate.**

```json
{"turn_radius": 4.2, "margin": 10,
 "left_edge": [[0, 40], [60, 40], [60, 4], [60, 40], [120, 40]], "right_edge": [[0, 0], [120, 0]]}
```

- Right: CLEAR by about 0.9 m, with a "Margin" line, as it is with a margin of 1, 2, 3 or 5. NOTES.md
  says that the margin "is only what adjusting aims for", and a large one is the only way to ask for
  all the room there is. Unlike bug 4, this needs no obstacles.
- Did: "NOT CLEAR: unit 2 (first wagon) crosses the left edge at step 723", and a wagon goes 2.27 m over.
- With the units and turn radius of examples/semi.json, the truck drives loop after loop near the start,
  jackknifes at step 1667, and never reaches the gate. Its swing is given as 43.35 m. With a margin of
  5, it's CLEAR by 0.72 m.
- Smaller margins lose room too. A lone van (5 by 2 m, axle 4, turn radius 4) gets 0.99 m with a margin
  of 2, but 0.24 m with 3, and 0.12 m with 5.

**8. The picture cuts off long lines, and can then show the wrong step.**

In examples/market.json, name the leader "Massey Ferguson tractor", and add the obstacle
`{"name": "crowd barrier outside the town hall", "points": [[35, 0], [35, 9]]}`.

- Right: the picture's verdict ends "at step 354.", as the report's does.
- Did: it runs off the right of the page, and in Chromium reads "at step 3". Just where it's cut depends
  on the font. The label on the map is right. Longer names cut off the findings too, and a title of 86
  characters lost its last words.

### For the owner to decide
README.md or NOTES.md names the first two.

- **The picture can replace another plan.** In a folder with two plans, `hairpin *.json` overwrites the
  second with the first one's picture, and exits 0 with no warning. Only the plan that's read is guarded.
- **Leaving out `drawbar` and `hitch` turns off the check for hits.** Take a tractor and a wagon (each 4
  by 2 m, axle 3, turn radius 3, margin 0.3) between [[0,5],[20,5],[20,25]] and [[0,0],[25,0],[25,25]].
  With a drawbar of 0.1 m, the wagon hits the tractor. With none, which is the default, their bodies
  pass through each other and it's CLEAR. The report doesn't say that the pair wasn't checked.
- **A lane that ends at a T-junction is refused for the wrong reason.** The edges [[0,6],[40,6],[40,12]]
  and [[0,0],[40,0],[40,-6]] get "both edges must be listed in the order of travel, with left_edge on
  the driver's left", which they are. Change [40,12] to [40.01,12], and the plan is accepted.

### What was tried
- 1,200 random roads with no obstacles, with uneven widths, fences and slits, half of them with random
  trains. Of the 931 that were accepted, none crashed or took over 9 s. Each of the 227 that were NOT
  CLEAR was run again with margins from 0.1 to 1, and 19 became CLEAR, which led to bug 7.
- On the 704 that were CLEAR, the widest swing was measured again from the picture. All agreed to 0.4 m
  but one, whose line loops, with a margin of 100.
- 378 straight lanes with a bay or a field at one side, which were all CLEAR, and 168 turning yards.
- 107 turns round a fence, each built round a known line with 0.35 m to spare, for ten trains. Three
  failed (bug 6), and the rest had their margin.
- Side streets, funnels, a slalom, ragged edges, edges of unequal length, and a road 0.5 m long.
- Pictures, by eye, of a wagon with a steered front axle, a leader whose axle is at its front, one that
  turns almost on the spot, and 13 units on switchbacks.
- A plan with a byte order mark, a repeated key or bad UTF-8, and two plans in one file. Saving to
  /dev/stdout, a folder, a missing folder and a dangling link, and printing to a full disk.
