#!/usr/bin/env python3
"""Builds large areas of side-by-side rings, and compares each map with that of the plain area."""
import json, os, random, subprocess

ROAD = {"id": 2, "kind": "road", "importance": 99, "line": [[0, 100], [30000, 9000]]}


def build(kind, rings):
    features = [{"id": 1, "kind": kind, "importance": 1, "area": rings}, ROAD]
    subprocess.run([os.environ["PROGRAM"], "build", "-", "-o", "map"], check=True,
                   input="\n".join(map(json.dumps, features)).encode())
    return open("map", "rb").read()


def box(x, y, width, height):
    return [[x, y], [x + width, y], [x + width, y + height], [x, y + height]]


def cells(across, size):
    return [box(x, y, size, size) for x in range(0, across, size) for y in range(0, across, size)]


strips = [box(0, 0, 131072, 65536)] + [box(0, y, 131072, 16) for y in range(65536, 131072, 16)]
for kind in ("sea", "lake", "forest"):
    assert build(kind, strips) == build(kind, [box(0, 0, 131072, 131072)])

for kind in ("hazard", "shelter", "river", "sea"):
    assert build(kind, cells(20000, 200)) == build(kind, [box(0, 0, 20000, 20000)])

# A quarter of a million cells in no order, with islands that lie across their seams.
random.seed(1)
first, *rest = cells(500_000, 1000)
random.shuffle(rest)
islands = [box(x, y, 700, 700) for x in range(600, 499_000, 5000) for y in range(600, 499_000, 5000)]
assert build("sea", [first] + rest + islands) == build("sea", [box(0, 0, 500_000, 500_000)] + islands)

# Zoomed out, this lake is too thin to fill, and its 20,000 islands aren't.
far = 2_000_000
bank = [[0, 20], [160, 0], [far, 0], [far + 160, 20], [far, 47], [160, 47]]
islands = [[[x + 30, 4], [x + 60, 20], [x + 30, 40], [x, 20]] for x in range(1560, far - 999, 96)]
build("lake", islands + [bank])
shown = subprocess.run([os.environ["PROGRAM"], "inspect", "map", "0/9/0"],
                       check=True, capture_output=True, text=True).stdout
assert shown.splitlines()[3:] == ["  move 0,1 line 4096,1", "  move 4096,1 line 0,1"], shown
