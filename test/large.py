#!/usr/bin/env python3
"""Runs large and lopsided maps through the built program, $PROGRAM, and prints the times.

An argument sets the number of lots along each side of the town. 1000 makes a million lots.
"""
import csv
import math
import os
import random
import re
import subprocess
import sys
import time

SIDE = int(sys.argv[1]) if len(sys.argv) > 1 else 300


def run(*args):
    start = time.monotonic()
    done = subprocess.run([os.environ["PROGRAM"], *args], check=True, stdout=subprocess.PIPE)
    shown = args if len(args) < 12 else args[:5] + (f"... ({len(args)} words)",)
    print(f"{time.monotonic() - start:7.3f} s  {' '.join(shown)}")
    return done.stdout.decode()


def build(name, parcels):
    with open(f"{name}.csv", "w") as table:
        table.write("id,kind,owner,address,outline\n")
        for label, kind, ring in parcels:
            points = ", ".join(f"{x:.3f} {y:.3f}" for x, y in ring + ring[:1])
            table.write(f'{label},{kind},Owner {label},,"POLYGON (({points}))"\n')
    summary = run("build", f"{name}.csv", "-o", name)
    print(summary, end="")
    return [float(size) for size in re.findall(r"([\d.]+) per border", summary)]


def affected(*args):
    return re.findall(r"^  lot (\S+)", run("notices", *args), re.MULTILINE)


def warnings(*args):
    return re.findall(r"^Check by hand: (.*)", run("notices", *args), re.MULTILINE)


def letters(*args):
    return list(csv.reader(run("notices", *args, "--csv").splitlines(), strict=True))[1:]


def rectangle(x, y, width, depth, angle=0.0):
    corners = [(x, y), (x + width, y), (x + width, y + depth), (x, y + depth)]
    cos, sin = math.cos(angle), math.sin(angle)
    return [(east * cos - north * sin, east * sin + north * cos) for east, north in corners]


def town():
    """Rows of lots that are staggered like bricks, with a lane after every second row."""
    for row in range(SIDE):
        y = 30 * row + 10 * (row // 2)
        for column in range(SIDE):
            yield f"{row}-{column}", "lot", rectangle(20 * column + 10 * (row % 2), y, 20, 30, 0.3)
        if row % 2 == 1:
            yield f"Lane {row}", "lane", rectangle(0, y + 30, 20 * SIDE + 10, 10, 0.3)


def test_town():
    strings, directories = build("town", town())
    assert strings == 4.0 and directories < 0.6, (strings, directories)
    expected = ["4-5", "5-4", "6-5", "6-6", "5-6", "4-6"]
    assert affected("town", "5-5", "--corners", "--across", "10") == expected
    assert len(affected("town", "5-5", "--whole-lane")) == 2 * SIDE + 1

    assert affected("town", "5-5", "--along", "4-5", "--across", "10") == ["4-5"]

    # Half of the town or 40,000 lots, which is about what fits on a command line.
    rows = 2 * min(SIDE // 4, 20_000 // SIDE)
    lots = [f"{row}-{column}" for row in range(rows) for column in range(SIDE)]
    beyond = [f"{rows}-{column}" for column in range(SIDE)]
    assert affected("town", *lots, "--corners") == []
    assert affected("town", *lots, "--across", "10") == beyond
    assert affected("town", *lots, "--along", f"Lane {rows - 1}", "--whole-lane") == beyond
    sides = [word for column in range(SIDE) for word in ("--along", f"5-{column}")]
    backs = affected("town", *(f"4-{column}" for column in range(SIDE)), *sides)
    assert backs == [f"5-{column}" for column in range(SIDE)]

    borders = set()
    for line in run("walk", "town").splitlines():
        word, name = line.split(maxsplit=1)
        if word == "Around":
            here = name.removesuffix(":")
        elif word == "border" and name != "unmapped land":
            borders.add((here, name))
    assert len(borders) > 5 * SIDE * SIDE
    assert all((there, here) in borders for here, there in borders)


def test_pie():
    """Every lot meets every other at one corner."""
    count = 5 * SIDE
    angles = [math.tau * i / count for i in range(count)]
    rim = [(1e5 * math.sin(angle), 1e5 * math.cos(angle)) for angle in angles]
    build("pie", ((i, "lot", [(0, 0), rim[i - 1], rim[i]]) for i in range(count)))
    assert affected("pie", "0") == ["1", str(count - 1)]
    assert affected("pie", "0", "--corners") == [str(i) for i in range(1, count)]

    # Every second slice is a group of its own, and they all touch.
    even, odd = [[str(i) for i in range(first, count, 2)] for first in (0, 1)]
    assert affected("pie", *even, "--along", "1", "--corners") == odd

    # Each of many rows names all of those lots.
    fence_on = ", ".join(even)
    sides = [word for lot in odd for word in ("--along", lot)]
    order = affected("pie", *even, *sides)
    assert sorted(order, key=int) == odd
    assert letters("pie", *reversed(even), *sides) == [
        [f"Owner {lot}", "", lot, fence_on, ""] for lot in order
    ]


def test_strips():
    """The sweep line cuts every lot at once, and the spanning tree is one long path."""
    count = SIDE * SIDE // 5
    build("strips", ((i, "lot", rectangle(0, 10 * i, 500, 10)) for i in range(count)))
    assert affected("strips", "7", "--corners") == ["6", "8"]
    inner = [str(i) for i in range(1, min(count - 1, 40_000))]
    assert affected("strips", *inner) == ["0", str(len(inner) + 1)]
    assert run("walk", "strips").count("Around") == count


def test_road():
    """One lot is on a long chain of joined lanes, with unmapped land on both hands."""
    count = SIDE * SIDE // 5
    lanes = [(i, "lane", rectangle(10 * i, 0, 10, 10)) for i in range(count)]
    build("road", lanes + [("end", "lot", rectangle(-10, 0, 10, 10))])
    expected = ["lot end also borders land that isn't on the map."] + [
        f"the lane rule reaches land beside {i} (lane) that isn't on the map." for i in range(count)
    ]
    assert warnings("road", "end", "--across", str(10 * count)) == expected
    assert warnings("road", "end", "--across", "25") == expected[:4]
    assert warnings("road", "end", "--whole-lane") == expected[:2]


def test_tips():
    """Every lot on one long side of a lane has a sharp tip, which the lane is just too far from."""
    count = SIDE * SIDE // 5
    corners = [(0, 0), (30, 0), (30, 30), (2, 0.01)]
    lots = [(i, "lot", [(40 * i + x, y) for x, y in corners]) for i in range(count)]
    build("tips", lots + [("Elm", "lane", rectangle(0, -10.001, 40 * count, 10))])
    assert affected("tips", "0", "--whole-lane") == [str(i) for i in range(1, count)]


def test_wave():
    """One border winds through a long row of crowds, each of two points."""
    count = SIDE * SIDE // 5
    wave = [(i / 2 + step, math.sin(i)) for i in range(count) for step in (0, 0.005)]
    build("wave", ((y, "lot", wave + [(count / 2, y), (0, y)]) for y in (50, -50)))
    assert affected("wave", "50") == ["-50"]


def test_crossings():
    """Every corner is rough, and each lot has a few rough points of its own beside it."""
    side, rng = SIDE // 3, random.Random(1)

    def roughen(ring):
        for (x, y), (next_x, next_y) in zip(ring, ring[1:] + ring[:1]):
            # A negative share wraps around to the far end of the side.
            shares = [rng.uniform(-0.001, 0.001) % 1 for _ in range(rng.randrange(5))]
            for share in [0] + sorted(shares):
                error, angle = rng.uniform(0, 0.0042), rng.uniform(0, math.tau)
                yield (
                    x + share * (next_x - x) + error * math.cos(angle),
                    y + share * (next_y - y) + error * math.sin(angle),
                )

    squares = (rectangle(20 * (i % side), 20 * (i // side), 20, 20, 0.3) for i in range(side**2))
    build("crossings", ((i, "lot", list(roughen(ring))) for i, ring in enumerate(squares)))
    walks = run("walk", "crossings")
    assert walks.count("border  lot") == 4 * side * (side - 1)
    assert walks.count("corner  lot") == 4 * (side - 1) ** 2
    assert walks.count("unmapped land") == 4 * (side - 1)


test_town()
test_pie()
test_strips()
test_road()
test_tips()
test_wave()
test_crossings()
