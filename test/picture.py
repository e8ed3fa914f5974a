#!/usr/bin/env python3
# Replays the animation in the built program's pictures, and holds it to the plan and the report. It
# shares no code with the program. Points are complex numbers, in meters.
import cmath
import collections
import json
import math
import os
import re
import subprocess
import xml.etree.ElementTree as xml

SVG = "{http://www.w3.org/2000/svg}"
UNITS = [
    dict(name="tractor", length=4, width=2, axle=3, hitch=0.5),
    dict(name="cart", length=3, width=1.8, axle=2, drawbar=1, hitch=-0.5),
    dict(name="boat", length=7, width=2.2, axle=4.5, drawbar=1.5),
]


def hairpin(width, side):
    inside = [[0, 0], [20, 0], [20, 7], [0, 7]]
    outside = [[0, -width], [20 + width, -width], [20 + width, 7 + width], [0, 7 + width]]
    edges = [[[x, y * side] for x, y in edge] for edge in (inside, outside)][::side]
    return dict(turn_radius=4.5, margin=0.2, units=UNITS, left_edge=edges[0], right_edge=edges[1])


def numbers(text):
    return [float(word) for word in re.findall(r"-?[\d.]+", text)]


def place_units(group, frame, origin, axis, found):
    """Follows the nested transforms down to each unit's outline."""
    transform = group.get("transform", "")
    animation = group.find(SVG + "animateTransform")
    values = numbers(transform if animation is None else animation.get("values").split(";")[frame])
    if transform.startswith("translate"):
        origin += axis * complex(*values)
    elif transform.startswith("rotate"):
        axis *= cmath.rect(1, math.radians(values[0]))
    elif transform.startswith("scale"):
        axis *= values[0]
    outline = group.find(SVG + "rect")
    if outline is not None:
        found.append((origin, axis, [float(outline.get(name)) for name in ("x", "width", "height")]))
    for child in group.findall(SVG + "g"):
        place_units(child, frame, origin, axis, found)
    return found


def read_map(plan):
    """Returns each unit's axle and heading in each frame, each class's shapes, and the page's projection."""
    ground = next(xml.parse("out.svg").getroot().iterfind(f".//{SVG}svg"))
    train = next(g for g in ground.findall(SVG + "g") if g.find(SVG + "animateTransform") is not None)
    # The leader starts in the middle of the road, with its nose at the entry.
    start = (complex(*plan["left_edge"][0]) + complex(*plan["right_edge"][0])) / 2 - UNITS[0]["axle"]
    start_on_page, scale, _ = place_units(train, 0, 0, 1, [])[0]

    def to_ground(page):
        return (page - start_on_page).conjugate() / abs(scale) + start

    edges = [numbers(line.get("points")) for line in ground if line.get("class") == "edge"]
    for drawn, given in zip(edges, (plan["left_edge"], plan["right_edge"]), strict=True):
        for x, y, corner in zip(drawn[2:-2:2], drawn[3:-2:2], given, strict=True):
            assert abs(to_ground(complex(x, y)) - complex(*corner)) < 0.01, "an edge is misplaced"

    frames = []
    for frame in range(train[0].get("values").count(";") + 1):
        poses = []
        for unit, (origin, axis, shape) in zip(UNITS, place_units(train, frame, 0, 1, []), strict=True):
            assert shape == [unit["axle"] - unit["length"], unit["length"], unit["width"]]
            poses.append((to_ground(origin), axis.conjugate() / abs(axis)))
        frames.append(poses)

    shapes = collections.defaultdict(list)
    swept = ground.find(".//*[@id='swept']")
    for name, shape in [(each.get("class"), each) for each in ground] + [("swept", each) for each in swept]:
        values = numbers(shape.get("points") or f"{shape.get('cx')} {shape.get('cy')}")
        if values:
            shapes[name].append([to_ground(complex(x, y)) for x, y in zip(values[::2], values[1::2])])
    return frames, shapes, to_ground


def corners(unit, axle, heading, inset=0):
    front, rear, side = unit["axle"] - inset, unit["axle"] - unit["length"] + inset, unit["width"] / 2 - inset
    return [axle + heading * complex(*at) for at in ((front, side), (rear, side), (rear, -side), (front, -side))]


def is_filled(polygon, at):
    sides = zip(polygon, polygon[1:] + polygon[:1])
    return abs(sum(cmath.phase((b - at) * (a - at).conjugate()) for a, b in sides)) > math.pi


def is_along(line, places, within=0.01):
    """Whether the line's points are at these places. The place where the train pauses may be extra."""
    return all(min(abs(at - place) for place in places) < within for at in line) and len(line) >= len(places) - 2


def check_marks(frames, shapes, steps, report):
    """Holds what's drawn on the ground to the moving train, and to the report."""
    assert is_along(shapes["line"][0], [poses[0][0] for poses in frames]), "the leader's line is astray"
    wheels = [(index, side * 0.42 * unit["width"]) for index, unit in enumerate(UNITS) for side in (1, -1)]
    for track, (index, offset) in zip(shapes["track"], wheels, strict=True):
        places = [poses[index][0] + poses[index][1] * 1j * offset for poses in frames]
        assert is_along(track, places), "a wheel track is astray"

    for poses in frames[::10]:
        for unit, pose in zip(UNITS, poses):
            for at in corners(unit, *pose, inset=0.05):
                assert any(is_filled(polygon, at) for polygon in shapes["swept"]), "ground isn't swept"

    spot = re.search(r"Tightest spot: unit (\d+) .* step (\d+), near \((.*), (.*)\)", report)
    index, step = int(spot[1]) - 1, int(spot[2])
    assert steps.count(step) == 2, "the train doesn't pause at the tightest spot"
    assert is_along(shapes["ghost spot"][0], corners(UNITS[index], *frames[steps.index(step)][index]))
    assert abs(shapes["ring spot"][0][0] - complex(float(spot[3]), float(spot[4]))) < 0.08

    # A frame may be a step to either side of the one that's named.
    offense = re.search(r"NOT CLEAR: unit (\d+) .* step (\d+)", report)
    assert len(shapes["ghost offense"]) == bool(offense)
    if offense:
        index, step = int(offense[1]) - 1, int(offense[2])
        poses = next(poses for poses, shown in zip(frames, steps) if abs(shown - step) <= 1)
        assert is_along(shapes["ghost offense"][0], corners(UNITS[index], *poses[index]), within=0.15)
    else:
        assert f"from step 0 to step {steps[-1]}." in report, "the animation has other steps"


def gap(plan, unit, axle, heading):
    """The least distance from a body to an edge, by walking round the body. It's negative if over."""
    width = abs(plan["left_edge"][0][1] - plan["right_edge"][0][1])
    side = math.copysign(1, plan["left_edge"][3][1])
    least = math.inf
    # Where a corner of the island is abeam, this is how far the body is from passing it.
    for corner in (20, complex(20, 7 * side)):
        local = (corner - axle) / heading
        if unit["axle"] - unit["length"] <= local.real <= unit["axle"]:
            least = min(least, local.imag * side - unit["width"] / 2)
    for i in range(101):
        along = unit["axle"] - unit["length"] * i / 100
        for across in (-1, 1):
            at = axle + heading * complex(along, across * unit["width"] / 2)
            past_x, past_y = at.real - 20, abs(at.imag * side - 3.5) - 3.5
            outside = math.hypot(max(past_x, 0), max(past_y, 0))
            least = min(least, outside or max(past_x, past_y), width - max(past_x, past_y))
    return least


def run(plan, options, is_clear):
    with open("plan.json", "w") as file:
        json.dump(plan, file)
    command = [os.environ["PROGRAM"], *options, "plan.json", "out.svg"]
    done = subprocess.run(command, capture_output=True, text=True)
    assert done.returncode == (0 if is_clear else 1), done
    return done


def count_steps(frames):
    steps = [0]
    for before, after in zip(frames, frames[1:]):
        steps.append(steps[-1] + round(abs(after[0][0] - before[0][0]) / 0.1))
    return steps


def check(plan, options, is_clear):
    done = run(plan, options, is_clear)
    frames, shapes, _ = read_map(plan)
    steps = count_steps(frames)
    for before, after in zip(frames, frames[1:]):
        moved = abs(after[0][0] - before[0][0])
        assert abs(after[0][1] - before[0][1]) <= moved / plan["turn_radius"] + 1e-4, "turns too tight"
        for (was, old), (now, new) in zip(before, after):
            assert abs(((now - was) / (old + new)).imag) < 0.002, "an axle slides sideways"

    check_marks(frames, shapes, steps, done.stdout)
    for poses in frames:
        for ahead, behind, (a, a_heading), (b, b_heading) in zip(UNITS, UNITS[1:], poses, poses[1:]):
            pin = a + a_heading * (ahead["axle"] - ahead["length"] - ahead["hitch"])
            assert abs(b + b_heading * (behind["axle"] + behind["drawbar"]) - pin) < 1e-6, "a hitch gives"

    gaps = [[gap(plan, unit, *pose) for unit, pose in zip(UNITS, poses)] for poses in frames]
    least = min(map(min, gaps))
    figure, word = re.search(r"Tightest spot: .* is ([\d.]+) m (from|over)", done.stdout).groups()
    assert abs(float(figure) * (1 if word == "from" else -1) - least) < 0.02, (least, done.stdout)
    assert (least > 0) == is_clear
    if is_clear:
        assert all(axle.real < 0 and heading.real < 0 for axle, heading in frames[-1]), "stops short"
    else:
        unit, step = map(int, re.search(r"NOT CLEAR: unit (\d+) .* step (\d+)", done.stdout).groups())
        frame = next(i for i, each in enumerate(gaps) if min(each) < 0)
        assert steps[frame - 1] < step <= steps[frame], (steps[frame], done.stdout)
        assert gaps[frame][unit - 1] < 0


def check_obstacles():
    """Each is drawn to scale and named, and the map takes in just those that are on the road."""
    obstacles = [
        dict(name="oak & ash", points=[[10, -3]], radius=1.2),
        dict(name="gate", points=[[24, 3], [40, 3]], radius=0.1),
        dict(name="stall", points=[[5, 12], [9, 12], [9, 19], [7, 15], [5, 19]]),
        dict(name="pond", points=[[15, -20]], radius=14),
        dict(name="mill", points=[[300, 0]], radius=5),
    ]
    plan = dict(hairpin(6.5, 1), obstacles=obstacles)
    done = run(plan, ["--middle"], is_clear=False)
    frames, shapes, to_ground = read_map(plan)
    check_marks(frames, shapes, count_steps(frames), done.stdout)
    ground = next(xml.parse("out.svg").getroot().iterfind(f".//{SVG}svg"))
    meters = abs(to_ground(1) - to_ground(0))
    top_left, bottom_right = to_ground(0), to_ground(complex(960, float(ground.get("height"))))

    names = ground.findall(f"{SVG}text[@class='name']")
    assert [name.text for name in names] == [f"{i + 1} {each['name']}" for i, each in enumerate(obstacles)]
    for given, shape, name in zip(obstacles, ground.find(".//*[@id='obstacles']"), names, strict=True):
        points, radius = [complex(*at) for at in given["points"]], given.get("radius", 0)
        values = numbers(shape.get("points") or f"{shape.get('cx')} {shape.get('cy')}")
        for x, y, at in zip(values[::2], values[1::2], points, strict=True):
            assert abs(to_ground(complex(x, y)) - at) < 0.01, "an obstacle is misplaced"
        pixels = float(shape.get("r") or float(shape.get("stroke-width")) / 2)
        assert abs(pixels - max(radius / meters, 1)) < 0.1, "an obstacle isn't to scale"
        label = to_ground(complex(float(name.get("x")), float(name.get("y"))))
        assert abs(label - sum(points) / len(points)) < 5.1, "a name is astray"
        assert (given["name"] != "mill") == all(
            top_left.real + radius < at.real < bottom_right.real - radius
            and bottom_right.imag + radius < at.imag < top_left.imag - radius
            for at in points
        ), "the map takes in the wrong obstacles"

    assert ground.find(".//*[@id='on-obstacle']")[0].get("href") == "#obstacles"
    assert ground.find("*[@mask='url(#on-obstacle)'][@class='trespass']").get("href") == "#swept"
    assert "m over obstacle" in done.stdout.splitlines()[2], done.stdout


check_obstacles()
for side in (1, -1):
    check(hairpin(6.5, side), ["--middle"], is_clear=False)
    check(hairpin(6.5, side), [], is_clear=True)
    check(hairpin(4.5, side), [], is_clear=False)
