#!/usr/bin/env python3
"""Builds a large, crowded region, and checks the rules with a reader that follows FORMAT.md."""
import collections, io, json, math, os, random, struct, subprocess, zlib

WORLD, TILE, MAX_ZOOM, LIMIT, COUNT = 1 << 17, 1024, 7, 8000, 20_000
MAIN_ROAD = 1


def make_region():
    random.seed(1)

    def circle(x, y, radius, corners, roughness):
        angles = (2 * math.pi * at / corners for at in range(corners))
        return [[x + round(radius * math.cos(angle)) + random.randrange(roughness),
                 y + round(radius * math.sin(angle))] for angle in angles]

    edge = [[-WORLD, -WORLD], [WORLD, -WORLD], [WORLD, WORLD], [-WORLD, WORLD]]
    loop = circle(0, 0, WORLD // 3, 999, 300)
    yield {"id": 0, "kind": "sea", "importance": 100,
           "area": [edge, circle(0, 0, WORLD * 3 // 4, 100_000, 20)]}
    yield {"id": MAIN_ROAD, "kind": "road", "importance": 101, "line": loop + loop[:1]}
    for number in range(2, COUNT):
        x, y = (random.randrange(-WORLD // 2, WORLD // 2) for _ in "xy")
        feature = {"id": number, "importance": random.randrange(100),
                   "properties": {"name": f"place {number}"}}
        if number % 1000 == 1:
            yield feature | {"kind": "hazard",
                             "area": [circle(x, y, 1500, 12, 50), circle(x, y, 700, 6, 50)]}
        elif number % 100 == 1:
            yield feature | {"kind": "forest",
                             "area": [circle(x, y, radius, 20, 50) for radius in (3000, 2000, 500)]}
        elif number % 200 == 0:
            yield feature | {"kind": random.choice(["shelter", "hazard"]), "point": [x, y]}
        elif number % 2 == 0:
            yield feature | {"kind": "sight", "point": [x, y]}
        else:
            yield feature | {"kind": "lake", "area": [circle(x, y, 200, 12, 50)]}


class Reader(io.BytesIO):
    def number(self):
        byte = self.read(1)[0]
        return byte if byte < 128 else byte - 128 + 128 * self.number()

    def signed(self):
        number = self.number()
        return (number >> 1) ^ -(number & 1)

    def text(self):
        return self.read(self.number()).decode()

    def list(self, read_item):
        return [read_item() for _ in range(self.number())]

    def block(self, body):
        offset, size, checksum = self.number(), self.number(), self.number()
        assert zlib.crc32(body[offset:offset + size]) == checksum
        return body[offset:offset + size]

    def shape(self):
        rings, paths, x, y = [], [], 0, 0
        while step := self.number():
            if step % 4 == 1:
                paths.append([])
            if step % 4 == 3:
                rings.append(paths.pop())
            for _ in range(step // 4):
                x, y = x + self.signed(), y + self.signed()
                assert 0 <= x <= TILE and 0 <= y <= TILE
                paths[-1].append((x, y))
        return rings, paths


def read_tile(data):
    """Yields each feature's id, properties, rings and open paths."""
    tile = Reader(data)
    pool = tile.list(tile.text)
    for _ in range(tile.number()):
        number, _kind, _importance = tile.number(), tile.number(), tile.signed()
        properties = dict(tile.list(lambda: (pool[tile.number()][1:], pool[tile.number()][1:])))
        yield number, properties, *tile.shape()


def read_map(data):
    """Yields each tile's zoom, column, row, bytes and dropped ids."""
    magic, size, checksum = struct.unpack_from("<8sQI", data)
    index, body = Reader(data[20:20 + size]), data[20 + size:]
    assert magic == b"TOURMAP1" and zlib.crc32(index.getvalue()) == checksum
    assert [index.number() for _ in range(4)] == [MAX_ZOOM, TILE, 1, LIMIT]
    stored = index.list(lambda: index.block(body))
    assert len(set(stored)) == len(stored)

    omissions = Reader(index.block(body))
    omissions.list(lambda: (omissions.number(), omissions.number(),
                            omissions.signed(), omissions.text()))
    dropped = dict(omissions.list(lambda: (omissions.number(), omissions.list(omissions.number))))
    for at in range(index.number()):
        zoom, row, first, last = index.number(), index.signed(), index.signed(), index.signed()
        tile = stored[index.number()]
        for column in range(first, last + 1):
            yield zoom, column, row, tile, dropped.get(at, [])


def crossings(rings, step):
    """Maps each y that's a multiple of step to where the rings cross the line just south of it."""
    found = collections.defaultdict(list)
    for ring in rings:
        for (ax, ay), (bx, by) in zip(ring, ring[1:] + ring[:1]):
            for y in range(-(-min(ay, by) // step) * step, max(ay, by), step):
                found[y].append(ax + (y + 0.5 - ay) * (bx - ax) / (by - ay))
    return found


def distance(x, y, a, b):
    dx, dy = b[0] - a[0], b[1] - a[1]
    share = min(max(((x - a[0]) * dx + (y - a[1]) * dy) / (dx * dx + dy * dy or 1), 0), 1)
    return math.hypot(x - a[0] - share * dx, y - a[1] - share * dy)


def check_fill(wanted, drawn, thinned_out, margin):
    """Along lines across the area, the fills differ only at its shore, or where it's dropped."""
    step = 16
    sides_near = collections.defaultdict(list)
    for ring in wanted:
        for a, b in zip(ring, ring[1:] + ring[:1]):
            low, high = min(a[1], b[1]) - margin - 1, max(a[1], b[1]) + margin
            for y in range(-(-low // step) * step, high + 1, step):
                sides_near[y].append((a, b))

    # Taken together, the two sets of rings fill just the places where they differ.
    for y, edges in crossings(wanted + drawn, step).items():
        edges.sort()
        for west, east in zip(edges[::2], edges[1::2]):
            count = math.ceil((east - west) / step)
            for x in (west + (east - west) * (at + 0.5) / count for at in range(count)):
                if (x // TILE, y // TILE) not in thinned_out:
                    gap = min((distance(x, y + 0.5, *side) for side in sides_near[y]), default=TILE)
                    assert gap < margin, f"the fill is wrong at {x}, {y}"


region = list(make_region())
essential = {feature["id"] for feature in region if feature["kind"] in ("shelter", "hazard")}
options = f"-o map --max-zoom {MAX_ZOOM} --tile-size {TILE} --limit {LIMIT}".split()
subprocess.run([os.environ["PROGRAM"], "build", "-", *options], check=True,
               input="\n".join(map(json.dumps, region)).encode())

accounted_for, road_ends, drops = set(), collections.Counter(), []
fills, thinned_out = collections.defaultdict(list), collections.defaultdict(set)
for zoom, column, row, tile, dropped in read_map(open("map", "rb").read()):
    assert len(tile) <= LIMIT and essential.isdisjoint(dropped)
    best_dropped = max((region[number]["importance"] for number in dropped), default=0)
    accounted_for.update((zoom, number) for number in dropped)
    for number in dropped:
        thinned_out[zoom, number].add((column, row))
        drops.append(f"{zoom}/{column}/{row}: {region[number]['kind']} {number}, "
                     f'importance {region[number]["importance"]}, "place {number}"')
    for number, properties, rings, paths in read_tile(tile):
        source = region[number]
        accounted_for.add((zoom, number))
        assert properties == source.get("properties", {})
        assert number in essential or source["importance"] >= best_dropped
        rings, paths = ([[(column * TILE + x, row * TILE + y) for x, y in path] for path in local]
                        for local in (rings, paths))
        fills[zoom, number] += rings
        if "point" in source:
            assert paths == [[tuple(value >> (MAX_ZOOM - zoom) for value in source["point"])]]
        if number == MAIN_ROAD:
            road_ends.update((zoom, path[0]) for path in paths)
            road_ends.subtract((zoom, path[-1]) for path in paths)

assert len(accounted_for) == COUNT * (MAX_ZOOM + 1)
assert len(road_ends) > 500 and not any(road_ends.values()), "the ring road has a gap"
for zoom, number in accounted_for:
    shift, area = MAX_ZOOM - zoom, region[number].get("area", [])
    wanted = [[(x >> shift, y >> shift) for x, y in ring] for ring in area]
    margin = 1 if number in essential else 2  # for rounding, and then for simplifying
    check_fill(wanted, fills[zoom, number], thinned_out[zoom, number], margin)

listed = subprocess.run([os.environ["PROGRAM"], "omitted", "map"], check=True, capture_output=True)
assert drops and listed.stdout.decode().splitlines() == drops

# With rules, the deepest zoom is as it was, and the others have just what's due.
rules = [{"kind": "sight", "from": 30}, {"below": 90, "from": 2}, {"properties": ["*"], "from": 3}]
with open("rules", "w") as file:
    file.write("\n".join(map(json.dumps, rules)))
plain = list(read_map(open("map", "rb").read()))
built = subprocess.run([os.environ["PROGRAM"], "build", "-", *options, "--rules", "rules"],
                       check=True, capture_output=True,
                       input="\n".join(map(json.dumps, region)).encode())
ruled = {(zoom, column, row): (tile, dropped)
         for zoom, column, row, tile, dropped in read_map(open("map", "rb").read())}

first_zoom = [0 if feature["id"] in essential else MAX_ZOOM if feature["kind"] == "sight"
              else 2 if feature["importance"] < 90 else 0 for feature in region]
named = sum("properties" in feature for feature in region if feature["id"] not in essential)
assert built.stdout.decode().splitlines()[-3:] == [
    f"rule 1: {first_zoom.count(MAX_ZOOM):,} features",
    f"rule 2: {first_zoom.count(2):,} features",
    f"rule 3: {named:,} features"]

for zoom, column, row, plain_tile, plain_dropped in plain:
    if zoom == MAX_ZOOM:
        assert ruled.pop((zoom, column, row)) == (plain_tile, plain_dropped)
        continue
    reaching = [part[0] for part in read_tile(plain_tile)] + plain_dropped
    if due := [number for number in reaching if first_zoom[number] <= zoom]:
        tile, dropped = ruled.pop((zoom, column, row))
        assert len(tile) <= LIMIT and essential.isdisjoint(dropped)
        assert [part[0] for part in read_tile(tile)] + dropped == due
        for number, properties, *_ in read_tile(tile):
            are_due = zoom >= 3 or number in essential
            assert properties == (region[number].get("properties", {}) if are_due else {})

assert not ruled, "a tile that only held-back features reach is in the map"
