#!/usr/bin/env python3
# Takes the hay ride past 500 posts, and round a ragged island with 1,000 corners, neither of which
# it can do down the middle. It takes about a minute. Run it in an empty folder, with the built
# program's path in PROGRAM.
import json
import math
import os
import subprocess
from pathlib import Path

hay_ride = json.loads((Path(__file__).parent.parent / "examples/hayride.json").read_text())


def check(length, width, obstacles):
    edges = dict(left_edge=[[0, width], [length, width]], right_edge=[[0, 0], [length, 0]])
    Path("plan.json").write_text(json.dumps(dict(hay_ride, obstacles=obstacles, **edges)))
    done = subprocess.run([os.environ["PROGRAM"], "plan.json", "out.svg"], capture_output=True, text=True)
    assert done.returncode == 0, done
    assert "Without adjusting" in done.stdout and "Margin" not in done.stdout, done.stdout
    assert done.stdout.splitlines()[-1].startswith(f"  obstacle {len(obstacles)} "), done.stdout


def post(i):
    y = 5 if i % 20 == 0 else 0.3 if i % 2 else 9.7
    return dict(name="post", points=[[10 + i, y]], radius=0.1)


def corner(i):
    angle, tooth = math.tau * i / 1000, 0.3 * (i % 2)
    return [30 + (8 + tooth) * math.cos(angle), 5 + (2 + tooth) * math.sin(angle)]


check(520, 10, [post(i) for i in range(500)])
check(60, 12, [dict(name="island", points=[corner(i) for i in range(1000)])])
