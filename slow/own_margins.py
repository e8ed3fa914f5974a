#!/usr/bin/env python3
# Takes the hay ride past 500 posts that each ask for their own margin: first one that they can all
# have, and then the widest, which none can. It takes about four minutes. Run it in an empty folder,
# with the built program's path in PROGRAM.
import re
import sys
import xml.etree.ElementTree as xml
from pathlib import Path

sys.path.insert(0, str(Path(__file__).parent.parent / "test"))
from plans import clear_report, hay_ride, lane


def post(i, margin):
    y = 4.5 if i % 40 == 20 else 0.3 if i % 2 else 9.7
    return dict(name="post", points=[[10 + i, y]], radius=0.1, margin=margin)


def missed_margins(margin):
    obstacles = [post(i, margin) for i in range(500)]
    report = clear_report(hay_ride, "out.svg", margin=0.3, obstacles=obstacles, **lane(520, 10))
    assert "Margin: this" not in report, report
    lines = re.findall(r"^Margin: obstacle .*", report, re.MULTILINE)
    assert lines == [text for text in xml.parse("out.svg").getroot().itertext() if text.startswith("Margin")]
    return [int(line.split()[2]) for line in lines]


assert missed_margins(1) == []
assert missed_margins(100) == list(range(1, 501))
