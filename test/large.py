#!/usr/bin/env python3
"""Runs large inputs through the built program, $PROGRAM, and checks the line in each picture."""
import bisect
import collections
import math
import os
import re
import subprocess
import time
from xml.etree import ElementTree


def walk(corners):
    """Returns every grid point on the straight strokes that join the corners."""
    points = [corners[0]]
    for goal_x, goal_y in corners[1:]:
        x, y = points[-1]
        assert x == goal_x or y == goal_y, "a stroke is slanted"
        dx, dy = (goal_x > x) - (goal_x < x), (goal_y > y) - (goal_y < y)
        steps = abs(goal_x - x) + abs(goal_y - y)
        points += [(x + dx * i, y + dy * i) for i in range(1, steps + 1)]
    return points


def spiral(size):
    """Draws the classic meander, `size` steps high. The size is even."""
    inward = [size, size] + list(range(size - 1, 0, -1))
    outward = [1] + list(range(1, size + 1))
    corners, (dx, dy) = [(0, 0)], (0, 2)
    for index, length in enumerate(inward + outward):
        x, y = corners[-1]
        corners.append((x + dx * length, y + dy * length))
        dx, dy = (dy, -dx) if index < len(inward) else (-dy, dx)

    rows = [[" "] * (2 * size + 3) for _ in range(2 * size + 1)]
    for x, y in walk(corners):
        rows[y][x] = "|" if y % 2 else "-" if x % 2 else "+"
    return "\n".join("".join(row) for row in reversed(rows))


def battlement(width, height):
    top, side = "+" + "-" * (2 * width - 1) + "+\n", "|" + " " * (2 * width - 1) + "|\n"
    return top + side * 2 * height


def rectangle(width, height):
    return f"east {width}\nnorth {height}\nwest {width}\nsouth {height}\n"


def gallery(alcoves):
    bay = "east 21\nsouth 17\neast 22\nnorth 17\n"
    return bay * alcoves + f"east 20\nnorth 40\nwest {43 * alcoves + 20}\nsouth 40\n"


def uneven_gallery(alcoves):
    """In millimeters. No two alcoves are equally deep, and a crack follows each one."""
    crack = "east 500\nsouth 300\neast 3.5\nnorth 300\n"
    bays = (f"east 1050.25\nsouth {900 + 7 * i}\neast 1300\nnorth {900 + 7 * i}\n" for i in range(alcoves))
    width = 2853.75 * alcoves + 1000
    return crack.join(bays) + crack + f"east 1000\nnorth 2400\nwest {width}\nsouth 2400\n"


def corridor(bays):
    """In millimeters. Each bay has a doorway and a flat pilaster, and both are skipped."""
    door = "east 4000\nsouth 115\neast 826 skip\nnorth 115\n"
    pilaster = "east 4000\nnorth 8\neast 310 skip\nsouth 8\n"
    return (door + pilaster) * bays + f"east 1000\nnorth 2440\nwest {9136 * bays + 1000}\nsouth 2440\n"


def shown_corners(picture, name):
    """Returns where a closed path's corners are shown, once it has been shifted."""
    path = picture.find(f"*[@id='{name}']")
    shift = re.fullmatch(r"translate\((\S+) (\S+)\)", path.get("transform", "translate(0 0)"))
    dx, dy = map(float, shift.groups())
    pairs = re.fullmatch(r"M([-\d., ]+)Z", path.get("d")).group(1).split()
    return [(float(x) + dx, float(y) + dy) for x, y in (pair.split(",") for pair in pairs)]


def square_of(x, y):
    assert x % 1 == y % 1 == 0.5, "the line misses the middle of a square"
    return int(x // 1), int(y // 1)


def check_on_floor(squares, floor):
    """A square's middle is on the floor if there's an odd number of walls to its left."""
    walls_in_row = collections.defaultdict(list)
    for (x, y), (_, next_y) in sorted(zip(floor, floor[1:] + floor[:1])):
        for row in range(math.ceil(min(y, next_y) - 0.5), math.ceil(max(y, next_y) - 0.5)):
            walls_in_row[row].append(x)
    for x, y in squares:
        assert bisect.bisect(walls_in_row[y], x + 0.5) % 2 == 1, "the line leaves the floor"


def write_inputs(repeat, room):
    for path, text in [("repeat", repeat), ("room", room)]:
        with open(path, "w") as file:
            file.write(text)


def check_too_long(room):
    write_inputs(spiral(4), room)
    result = subprocess.run([os.environ["PROGRAM"], "repeat", "room"], capture_output=True, text=True)
    assert result.returncode == 1, f"it exited with {result.returncode}"
    assert result.stdout == "" and "too long" in result.stderr


def check(name, repeat, room, corners, options=()):
    write_inputs(repeat, room)

    started = time.monotonic()
    command = [os.environ["PROGRAM"], "repeat", "room", *options]
    result = subprocess.run(command, capture_output=True, text=True, check=True)
    print(f"{name}: {time.monotonic() - started:.1f} s")

    picture = ElementTree.fromstring(result.stdout)
    turns = [square_of(x, y) for x, y in shown_corners(picture, "border")]
    points = walk(turns + turns[:1])[1:]
    assert len(set(points)) == len(points), "the line touches itself"
    check_on_floor(points, shown_corners(picture, "floor"))
    assert f"at {corners} of {corners} corners, in one line of {len(points)} steps" in result.stderr

    marks = subprocess.run(command + ["--marks"], capture_output=True, text=True, check=True).stdout
    hooks = sum(len(line.partition("hooks at")[2].split()) for line in marks.splitlines())
    assert len(marks.splitlines()) == len(room.splitlines())
    assert f"\n{hooks:,} repeats," in result.stderr, "the marks miss a hook"


check_too_long(rectangle(499_971, 30))
check_too_long(rectangle(2_000_000_000, 30))
check("a million steps round, in steps", spiral(4), rectangle(499_970, 30), corners=4)
check("long walls", spiral(4), rectangle(50_000, 30_001), corners=4)
check("many walls", spiral(4), gallery(1000), corners=4004)
check("a large repeat", spiral(30), rectangle(200, 170), corners=4)
check("a large, sparse repeat", battlement(40, 41), rectangle(200, 170), corners=4)

tape = ["--step", "50", "--margin", "100.5"]
check("a million steps round", spiral(4), rectangle(12_500_000.125, 12_499_999.875), 4, tape)
check("many measured walls", spiral(4), uneven_gallery(500), 2004, tape)
check("many skips, and nearly a million steps round", spiral(4), corridor(2699), 4, tape)
