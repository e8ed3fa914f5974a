"""Runs a plan through the built program, $PROGRAM, for test/routes.py and the scripts in slow/.

It writes plan.json, and any picture, in the working folder.
"""
import json
import os
import re
import subprocess
from pathlib import Path


def train_of(example):
    plan = json.loads((Path(__file__).parent.parent / "examples" / example).read_text())
    return dict(units=plan["units"], turn_radius=plan["turn_radius"])


hay_ride, semi = train_of("hayride.json"), train_of("semi.json")


def lane(length, width):
    return dict(left_edge=[[0, width], [length, width]], right_edge=[[0, 0], [length, 0]])


def clear_report(train, picture=None, **fields):
    """Expects the route to be clear, and returns the report. `fields` has the rest of the plan."""
    Path("plan.json").write_text(json.dumps(dict(train, **fields)))
    command = [os.environ["PROGRAM"], "plan.json"] + ([picture] if picture else [])
    done = subprocess.run(command, capture_output=True, text=True)
    assert done.returncode == 0, (fields, done)
    return done.stdout


def expect_margin(train, picture=None, **fields):
    """As clear_report, and expects the line to have every margin."""
    report = clear_report(train, picture, **fields)
    assert "Margin" not in report, (fields, report)
    return report


def obstacle_gaps(report):
    return [float(gap) for gap in re.findall(r"^  obstacle .*: (\S+) m from", report, re.MULTILINE)]
