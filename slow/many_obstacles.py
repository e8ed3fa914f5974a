#!/usr/bin/env python3
# Takes the hay ride past 500 posts, and round a ragged island with 1,000 corners, neither of which
# it can do down the middle. It takes about a minute. Run it in an empty folder, with the built
# program's path in PROGRAM.
import math
import sys
from pathlib import Path

sys.path.insert(0, str(Path(__file__).parent.parent / "test"))
from plans import expect_margin, hay_ride, lane


def check(length, width, obstacles):
    report = expect_margin(hay_ride, "out.svg", margin=0.3, obstacles=obstacles, **lane(length, width))
    assert "Without adjusting" in report, report
    assert report.splitlines()[-1].startswith(f"  obstacle {len(obstacles)} "), report


def post(i):
    y = 5 if i % 20 == 0 else 0.3 if i % 2 else 9.7
    return dict(name="post", points=[[10 + i, y]], radius=0.1)


def corner(i):
    angle, tooth = math.tau * i / 1000, 0.3 * (i % 2)
    return [30 + (8 + tooth) * math.cos(angle), 5 + (2 + tooth) * math.sin(angle)]


check(520, 10, [post(i) for i in range(500)])
check(60, 12, [dict(name="island", points=[corner(i) for i in range(1000)])])
