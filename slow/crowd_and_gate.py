#!/usr/bin/env python3
# Takes the hay ride between a crowd and a post or a barrier, with a narrow gate before or after them.
# It takes a minute or two. Run it in an empty folder, with the built program's path in PROGRAM.
import itertools
import sys
from pathlib import Path

sys.path.insert(0, str(Path(__file__).parent.parent / "test"))
from plans import clear_report, hay_ride, lane, obstacle_gaps

for x, opposite in itertools.product([20, 36, 70, 100], [[[46, 5.6]], [[40, 5.6], [52, 5.6]]]):
    obstacles = [
        dict(name="crowd", points=[[40, 2.4], [52, 2.4]], margin=1.2),
        dict(name="opposite", points=opposite),
        dict(name="right gate", points=[[x, 0], [x, 2.85]]),
        dict(name="left gate", points=[[x, 8], [x, 5.15]]),
    ]
    report = clear_report(hay_ride, margin=0.3, obstacles=obstacles, **lane(110, 8))
    gaps = obstacle_gaps(report)
    assert gaps[0] >= 0.5 and gaps[1] >= 0.3 and gaps[2:] == [0.05, 0.05], report
