#!/usr/bin/env python3
# Takes the hay ride between a crowd and a post or a barrier, with a narrow gate before or after them.
# It takes a minute or two. Run it in an empty folder, with the built program's path in PROGRAM.
import itertools
import json
import os
import re
import subprocess
from pathlib import Path

hay_ride = json.loads((Path(__file__).parent.parent / "examples/hayride.json").read_text())
edges = dict(left_edge=[[0, 8], [110, 8]], right_edge=[[0, 0], [110, 0]])

for x, opposite in itertools.product([20, 36, 70, 100], [[[46, 5.6]], [[40, 5.6], [52, 5.6]]]):
    obstacles = [
        dict(name="crowd", points=[[40, 2.4], [52, 2.4]], margin=1.2),
        dict(name="opposite", points=opposite),
        dict(name="right gate", points=[[x, 0], [x, 2.85]]),
        dict(name="left gate", points=[[x, 8], [x, 5.15]]),
    ]
    Path("plan.json").write_text(json.dumps(dict(hay_ride, obstacles=obstacles, **edges)))
    done = subprocess.run([os.environ["PROGRAM"], "plan.json"], capture_output=True, text=True)
    gaps = [float(gap) for gap in re.findall(r"^  obstacle .*: (\S+) m from", done.stdout, re.MULTILINE)]
    assert done.returncode == 0 and gaps[0] >= 0.5 and gaps[1] >= 0.3 and gaps[2:] == [0.05, 0.05], done
