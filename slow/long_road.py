#!/usr/bin/env python3
# Takes a train of 21 units up a kilometer of switchbacks, which it can't do down the middle.
# It takes about two minutes. Run it in an empty folder, with the built program's path in PROGRAM.
import sys
import xml.etree.ElementTree as xml
from pathlib import Path

sys.path.insert(0, str(Path(__file__).parent.parent / "test"))
from plans import expect_margin

left, right = [[0, 3]], [[0, -3]]
for bend in range(8):
    y = 20 * bend
    x, side, left_radius, right_radius = (100, 1, 7, 12) if bend % 2 == 0 else (0, -1, 12, 7)
    left += [[x - 3, y + 3 * side, left_radius], [x - 3, y + 20 - 3 * side, left_radius]]
    right += [[x + 3, y - 3 * side, right_radius], [x + 3, y + 20 + 3 * side, right_radius]]

tug = dict(name="tug", look="tractor", length=3, width=1.6, axle=2.4)
cart = dict(name="cart", length=2, width=1.4, axle=1, drawbar=0.8)
train = dict(turn_radius=4, units=[tug] + [cart] * 20)
report = expect_margin(train, "out.svg", left_edge=left + [[50, 163]], right_edge=right + [[50, 157]])
assert "Without adjusting" in report, report
assert len(xml.parse("out.svg").findall(".//*[@class='outline']")) == 21
print(report)
