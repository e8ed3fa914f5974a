#!/usr/bin/env python3
# Runs the built program, $PROGRAM, on families of plans that are too many for the tests in src/.
import re

from plans import clear_report, expect_margin, hay_ride, lane, obstacle_gaps, semi

kart = dict(turn_radius=8, units=[dict(name="kart", length=1.8, width=0.8, axle=1.4)])
for length in range(20, 81):
    expect_margin(kart, margin=0.3, obstacles=[dict(name="post", points=[[10, 3]], radius=0.2)], **lane(length, 6))

for size in [60, 70, 80, 100, 200]:
    half = [[0, 5], [30, 5], [30, size / 2], [30 + size, size / 2]]
    yard = dict(left_edge=[[0, 0], [30, 0], [0, 0]], right_edge=[[x, -y] for x, y in half] + half[::-1])
    expect_margin(hay_ride, margin=0.3, **yard)
    expect_margin(semi, **yard)

# Down the middle, the field takes about 1,600 steps, and a loop would add 260 at least.
field = dict(left_edge=[[0, 40], [60, 40], [60, 4], [60, 40], [120, 40]], right_edge=[[0, 0], [120, 0]])
for train, least in [(hay_ride, 0.8), (semi, 0.5)]:
    for margin in [10, 100]:
        report = clear_report(train, margin=margin, **field)
        steps, gap = re.search(r"to step (\d+)\.\nTightest spot: .* is (\S+) m from", report).groups()
        assert float(gap) >= least and int(steps) < 1750 and "Margin: this" in report, report

# The search finds no way here for a margin of 0.2, but does for the default.
clear_report(
    hay_ride,
    margin=0.2,
    left_edge=[[0, 8], [38, 8], [38, -8], [0, -8]],
    right_edge=[[0, 0], [30, 0], [0, 0]],
    obstacles=[
        dict(name="hurdle", points=[[10.5, 2.5], [10.5, -0.5]]),
        dict(name="post", points=[[30.5, -6]], radius=0.1),
        dict(name="pole", points=[[35, 6.5]], radius=0.1),
    ],
)

# The line misses the margin in the hairpin, which mustn't stop it making room for a crowd before that.
report = clear_report(
    hay_ride,
    left_edge=[[-40, 3], [-5, 3], [0, 0], [30, 0, 4], [30, 8.5, 4], [4, 14]],
    right_edge=[[-40, -5.5], [37, -5.5, 9], [37, 12.6, 9], [5.1, 19.4]],
    obstacles=[dict(name="crowd", points=[[-30, -3.2], [-20, -3.2]], margin=1.6)],
)
assert "Margin: this" in report and obstacle_gaps(report)[0] >= 1.6, report
