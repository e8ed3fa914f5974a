# Reviews

## 2027-01-08, at 8d7022a
Four bugs, all in plans with obstacles. None of them makes a false CLEAR.

### Bugs, worst first
Where a plan below has no `units`, give it those of examples/hayride.json.

**1. A small leader with a wide turn crashes the program, on some lengths of road.**

```json
{"turn_radius": 8, "margin": 0.3,
 "units": [{"name": "kart", "length": 1.8, "width": 0.8, "axle": 1.4}],
 "left_edge": [[0, 6], [26, 6]], "right_edge": [[0, 0], [26, 0]],
 "obstacles": [{"name": "post", "points": [[10, 3]], "radius": 0.2}]}
```

- Right: CLEAR, with 0.30 m from the post. That's the answer if the lane is 25 or 27 m long.
- Did: exit 101, with no report, and `stopped: Where at src/adjust/scout.stet:128 (not a valid Pose)`.
- It also stops on a lane of 29 m, and with a 0.6 m leader and a turn radius of 3 m on lanes of 24, 33
  and 42 m. In all, 12 of 1,500 such lanes with a small leader and one post stopped it.

**2. A narrow gate anywhere on the road lets a crowd take the plan's margin from what's opposite it.**

```json
{"turn_radius": 4.2, "margin": 0.3,
 "left_edge": [[0, 8], [110, 8]], "right_edge": [[0, 0], [110, 0]],
 "obstacles": [
  {"name": "crowd", "points": [[40, 2.4], [52, 2.4]], "margin": 1.2},
  {"name": "post", "points": [[46, 5.6]]},
  {"name": "right gate", "points": [[100, 0], [100, 2.85]]},
  {"name": "left gate", "points": [[100, 8], [100, 5.15]]}]}
```

- Right: the crowd gets 0.70 m and the post 0.30 m, as they do with the gate at x = 10. The ticket says
  that adjusting "still aims for the plan's margin" from the other obstacles, and README.md that it
  "only uses room that's spare". NOTES.md allows a loss only at the tightest spot, which is the gate,
  54 m on. Without the crowd's margin, the post has 0.50 m.
- Did: the crowd gets 0.70 m and the post **0.19 m**. Only the list at the end of the report shows it,
  since the plan's "Margin" line is there for the gate anyway. The leader also swings 2.16 m and goes
  to full lock, where a shift of 0.2 m would do.
- In 36 of 60 runs with a gate, and a barrier opposite a crowd, the barrier lost the plan's margin. At
  worst it went from 0.50 to 0.10 m, with the gate 4 m before it.

**3. A nimble leader drives a full circle before a post that has its own margin, and the swing is false.**

```json
{"turn_radius": 0.5, "margin": 0.3,
 "units": [{"name": "mower", "length": 2, "width": 1.2, "axle": 1.6}],
 "left_edge": [[0, 8], [50, 8]], "right_edge": [[0, 0], [50, 0]],
 "obstacles": [{"name": "post", "points": [[20, 4]], "margin": 1.2}]}
```

- Right: one swerve of about 1.8 m, as it makes if the 1.2 m is the plan's margin instead. And on any
  line, a swing is "how far the leader's axle is from the middle of the road" (README.md).
- Did: CLEAR, on a line that loops right round in the straight lane before it passes the post. The
  report says "the leader goes 2.41 m right of the middle at step 219, and 2.38 m left of the middle at
  step 222". Those steps are 0.3 m apart, and the picture has the axle almost on the middle there. The
  real swing isn't reported.
- Seen with turn radii from 0.2 to 0.6 m, and only for a leader with no trailer.

**4. A hairpin is NOT CLEAR with a margin of 0.2, though the program finds 0.22 m when asked for more.**

```json
{"turn_radius": 4.2, "margin": 0.2,
 "left_edge": [[0, 8], [38, 8], [38, -8], [0, -8]], "right_edge": [[0, 0], [30, 0], [0, 0]],
 "obstacles": [
  {"name": "hurdle", "points": [[10.5, 2.5], [10.5, -0.5]]},
  {"name": "post", "points": [[30.5, -6]], "radius": 0.1},
  {"name": "pole", "points": [[35, 6.5]], "radius": 0.1}]}
```

- Right: CLEAR. The plan's mirror image is, with 0.21 m. So is the plan itself with a margin of 0.15,
  0.25 or 0.3. README.md says that the search can miss a way, but one with "only a few centimeters to
  spare", and this is 22 cm from touching.
- Did: "NOT CLEAR: unit 1 (tractor) hits obstacle 2 (post) at step 484", and 1.00 m over it. With the
  default margin of 0.5, it's CLEAR with just 0.03 m.

### For the owner to decide
README.md or NOTES.md names each of these.

- **A crowd gets no more room in an even lane.** Take the hay ride down a straight 4 m lane, with a
  crowd on one edge that asks for 1.2 m. It stays in the middle, 0.90 m from both, though 1.2 m and
  0.6 m would meet both margins. That's the case the ticket opens with. The report does say that the
  margin is missed. It also means that adding a narrow gate elsewhere can give a crowd *more* room: in
  bug 2's plan, it has 0.50 m without the gate and 0.70 m with it. This is NOTES.md's open question.
- **A corner can clip a post between two steps.** A van (6 by 2 m, axle 5, turn radius 3) runs with
  `--middle` between [[0,10],[20,10],[20,30]] and [[0,0],[30,0],[30,30]], past a post at [27.92,7.1].
  It's CLEAR by 0.03 m. Start both edges at x = 0.05, and it's 0.03 m over the post. README.md advises
  a margin of 0.1 m, but the report doesn't warn of this.
- **A few obstacles can take longer than README.md says.** Four at the hay ride's hairpin, where the
  margin can't be had, took 21 s, and 39 s with their own margins.

### What was tried
- 600 plans built round a known line, for seven trains, with up to nine obstacles and 0.1 to 0.3 m to
  spare. All were CLEAR, with every margin.
- 300 random lanes, corners, yards and hairpins, each also with another margin, and mirrored, turned and
  moved 10 km. The three verdicts always agreed. A clearance that differed led to bug 4.
- Turn radii from 0.2 to 10,000 m, and small leaders on lanes of each length from 20 to 80 m.
- Own margins at and past their limits, of the wrong type, and a hair above the plan's. On 1,500 gaps
  that were half a centimeter short, the "Margin" line always agreed with the printed figure.
- The same obstacle twice, one behind the start, walls past the exit, and one round the whole road.
- A 10 km lane, a 100 m wide yard, and crowds along both sides of 500 m, which took 35 s at most.
- Markup and control characters in names, a plan cut short, a picture given as the plan, and saving
  over the plan by its name, by both kinds of link, and through /dev/stdin.
