#!/usr/bin/env python3
# Takes the hay ride past 500 posts that each ask for their own margin: first one that they can all
# have, and then the widest, which none can. It takes about four minutes. Run it in an empty folder,
# with the built program's path in PROGRAM.
import json
import os
import re
import subprocess
import xml.etree.ElementTree as xml
from pathlib import Path

hay_ride = json.loads((Path(__file__).parent.parent / "examples/hayride.json").read_text())


def post(i, margin):
    y = 4.5 if i % 40 == 20 else 0.3 if i % 2 else 9.7
    return dict(name="post", points=[[10 + i, y]], radius=0.1, margin=margin)


def missed_margins(margin):
    edges = dict(left_edge=[[0, 10], [520, 10]], right_edge=[[0, 0], [520, 0]])
    obstacles = [post(i, margin) for i in range(500)]
    Path("plan.json").write_text(json.dumps(dict(hay_ride, obstacles=obstacles, **edges)))
    done = subprocess.run([os.environ["PROGRAM"], "plan.json", "out.svg"], capture_output=True, text=True)
    assert done.returncode == 0 and "Margin: this" not in done.stdout, done
    lines = re.findall(r"^Margin: obstacle .*", done.stdout, re.MULTILINE)
    assert lines == [text for text in xml.parse("out.svg").getroot().itertext() if text.startswith("Margin")]
    return [int(line.split()[2]) for line in lines]


assert missed_margins(1) == []
assert missed_margins(100) == list(range(1, 501))
