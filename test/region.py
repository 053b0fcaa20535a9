#!/usr/bin/env python3
"""Builds a large, crowded region, and checks the rules with a reader that follows FORMAT.md."""
import collections, io, json, math, os, random, struct, subprocess, zlib

WORLD, TILE, MAX_ZOOM, LIMIT, COUNT = 1 << 17, 1024, 7, 8000, 20_000
MAIN_ROAD = 1
RULES = [{"kind": "sight", "from": 30}, {"below": 90, "from": 2}, {"properties": ["*"], "from": 3}]

# A tile of the map, with its bytes, the parts in those, and the ids that were dropped from it.
Tile = collections.namedtuple("Tile", "zoom column row data parts dropped")

# A feature as one tile stores it. Its rings and open paths are on the zoom's grid.
Part = collections.namedtuple("Part", "number properties rings paths")


def make_region():
    random.seed(1)

    def circle(x, y, radius, corners, roughness):
        angles = (2 * math.pi * at / corners for at in range(corners))
        return [[x + round(radius * math.cos(angle)) + random.randrange(roughness),
                 y + round(radius * math.sin(angle))] for angle in angles]

    edge = [[-WORLD, -WORLD], [WORLD, -WORLD], [WORLD, WORLD], [-WORLD, WORLD]]
    loop = circle(0, 0, WORLD // 3, 999, 300)
    yield {"id": 0, "kind": "sea", "importance": 100,
           "area": [edge, circle(0, 0, WORLD * 3 // 4, 100_000, 20)]}
    yield {"id": MAIN_ROAD, "kind": "road", "importance": 101, "line": loop + loop[:1]}
    for number in range(2, COUNT):
        x, y = (random.randrange(-WORLD // 2, WORLD // 2) for _ in "xy")
        feature = {"id": number, "importance": random.randrange(100),
                   "properties": {"name": f"place {number}"}}
        if number % 1000 == 1:
            yield feature | {"kind": "hazard",
                             "area": [circle(x, y, 1500, 12, 50), circle(x, y, 700, 6, 50)]}
        elif number % 100 == 1:
            yield feature | {"kind": "forest",
                             "area": [circle(x, y, radius, 20, 50) for radius in (3000, 2000, 500)]}
        elif number % 200 == 0:
            yield feature | {"kind": random.choice(["shelter", "hazard"]), "point": [x, y]}
        elif number % 2 == 0:
            yield feature | {"kind": "sight", "point": [x, y]}
        else:
            yield feature | {"kind": "lake", "area": [circle(x, y, 200, 12, 50)]}


class Reader(io.BytesIO):
    def number(self):
        byte = self.read(1)[0]
        return byte if byte < 128 else byte - 128 + 128 * self.number()

    def signed(self):
        number = self.number()
        return (number >> 1) ^ -(number & 1)

    def text(self):
        return self.read(self.number()).decode()

    def list(self, read_item):
        return [read_item() for _ in range(self.number())]

    def block(self, body):
        offset, size, checksum = self.number(), self.number(), self.number()
        assert zlib.crc32(body[offset:offset + size]) == checksum
        return body[offset:offset + size]

    def shape(self, west, north):
        rings, paths, x, y = [], [], 0, 0
        while step := self.number():
            if step % 4 == 1:
                paths.append([])
            if step % 4 == 3:
                rings.append(paths.pop())
            for _ in range(step // 4):
                x, y = x + self.signed(), y + self.signed()
                assert 0 <= x <= TILE and 0 <= y <= TILE
                paths[-1].append((west + x, north + y))
        return rings, paths


def read_parts(data, column, row):
    pool = data.list(data.text)
    for _ in range(data.number()):
        number, _kind, _importance = data.number(), data.number(), data.signed()
        properties = dict(data.list(lambda: (pool[data.number()][1:], pool[data.number()][1:])))
        yield Part(number, properties, *data.shape(column * TILE, row * TILE))


def read_tiles(data):
    magic, size, checksum = struct.unpack_from("<8sQI", data)
    index, body = Reader(data[20:20 + size]), data[20 + size:]
    assert magic == b"TOURMAP1" and zlib.crc32(index.getvalue()) == checksum
    assert [index.number() for _ in range(4)] == [MAX_ZOOM, TILE, 1, LIMIT]
    stored = index.list(lambda: index.block(body))
    assert len(set(stored)) == len(stored)

    omissions = Reader(index.block(body))
    omissions.list(lambda: (omissions.number(), omissions.number(),
                            omissions.signed(), omissions.text()))
    dropped = dict(omissions.list(lambda: (omissions.number(), omissions.list(omissions.number))))
    for at in range(index.number()):
        zoom, row, first, last = index.number(), index.signed(), index.signed(), index.signed()
        tile = stored[index.number()]
        for column in range(first, last + 1):
            parts = list(read_parts(Reader(tile), column, row))
            yield Tile(zoom, column, row, tile, parts, dropped.get(at, []))


def crossings(rings, step):
    """Maps each y that's a multiple of step to where the rings cross the line just south of it."""
    found = collections.defaultdict(list)
    for ring in rings:
        for (ax, ay), (bx, by) in zip(ring, ring[1:] + ring[:1]):
            for y in range(-(-min(ay, by) // step) * step, max(ay, by), step):
                found[y].append(ax + (y + 0.5 - ay) * (bx - ax) / (by - ay))
    return found


def distance(x, y, a, b):
    dx, dy = b[0] - a[0], b[1] - a[1]
    share = min(max(((x - a[0]) * dx + (y - a[1]) * dy) / (dx * dx + dy * dy or 1), 0), 1)
    return math.hypot(x - a[0] - share * dx, y - a[1] - share * dy)


def check_fill(wanted, drawn, thinned_out, margin):
    """Along lines across the area, the fills differ only at its shore, or where it's dropped."""
    step = 16
    sides_near = collections.defaultdict(list)
    for ring in wanted:
        for a, b in zip(ring, ring[1:] + ring[:1]):
            low, high = min(a[1], b[1]) - margin - 1, max(a[1], b[1]) + margin
            for y in range(-(-low // step) * step, high + 1, step):
                sides_near[y].append((a, b))

    # Taken together, the two sets of rings fill just the places where they differ.
    for y, edges in crossings(wanted + drawn, step).items():
        edges.sort()
        for west, east in zip(edges[::2], edges[1::2]):
            count = math.ceil((east - west) / step)
            for x in (west + (east - west) * (at + 0.5) / count for at in range(count)):
                if (x // TILE, y // TILE) not in thinned_out:
                    gap = min((distance(x, y + 0.5, *side) for side in sides_near[y]), default=TILE)
                    assert gap < margin, f"the fill is wrong at {x}, {y}"


def run(*arguments, **options):
    return subprocess.run([os.environ["PROGRAM"], *arguments], check=True, stdout=subprocess.PIPE,
                          **options).stdout.decode().splitlines()


def build(region, *options):
    """Returns the lines of the summary, and the map's tiles."""
    usual = f"-o map --max-zoom {MAX_ZOOM} --tile-size {TILE} --limit {LIMIT}".split()
    summary = run("build", "-", *usual, *options, input="\n".join(map(json.dumps, region)).encode())
    return summary, list(read_tiles(open("map", "rb").read()))


def is_essential(feature):
    return feature["kind"] in ("shelter", "hazard")


def shown_or_listed(tile):
    return [part.number for part in tile.parts] + tile.dropped


def check_tiles_fit_and_keep_warnings(region, tiles):
    for tile in tiles:
        assert len(tile.data) <= LIMIT
        assert not any(is_essential(region[number]) for number in tile.dropped)


def check_least_important_go_first(region, tiles):
    for tile in tiles:
        best_dropped = max((region[number]["importance"] for number in tile.dropped), default=0)
        for source in (region[part.number] for part in tile.parts):
            assert is_essential(source) or source["importance"] >= best_dropped


def check_properties_and_points(region, tiles):
    for tile in tiles:
        for part in tile.parts:
            source, shift = region[part.number], MAX_ZOOM - tile.zoom
            assert part.properties == source.get("properties", {})
            if "point" in source:
                assert part.paths == [[tuple(value >> shift for value in source["point"])]]


def check_nothing_vanishes(tiles):
    accounted_for = {(tile.zoom, number) for tile in tiles for number in shown_or_listed(tile)}
    assert len(accounted_for) == COUNT * (MAX_ZOOM + 1)


def check_ring_road_has_no_gap(tiles):
    ends = collections.Counter()
    for tile in tiles:
        paths = [path for part in tile.parts if part.number == MAIN_ROAD for path in part.paths]
        ends.update((tile.zoom, path[0]) for path in paths)
        ends.subtract((tile.zoom, path[-1]) for path in paths)
    assert len(ends) > 500 and not any(ends.values()), "the ring road has a gap"


def check_every_fill(region, tiles):
    fills, thinned_out = collections.defaultdict(list), collections.defaultdict(set)
    for tile in tiles:
        for part in tile.parts:
            fills[tile.zoom, part.number] += part.rings
        for number in tile.dropped:
            thinned_out[tile.zoom, number].add((tile.column, tile.row))

    for zoom in range(MAX_ZOOM + 1):
        for number, source in enumerate(region):
            shift, area = MAX_ZOOM - zoom, source.get("area", [])
            wanted = [[(x >> shift, y >> shift) for x, y in ring] for ring in area]
            margin = 1 if is_essential(source) else 2  # for rounding, and then for simplifying
            check_fill(wanted, fills[zoom, number], thinned_out[zoom, number], margin)


def check_omitted_lists_what_was_dropped(region, tiles):
    drops = [f"{tile.zoom}/{tile.column}/{tile.row}: {region[number]['kind']} {number}, "
             f'importance {region[number]["importance"]}, "place {number}"'
             for tile in tiles for number in tile.dropped]
    assert drops and run("omitted", "map") == drops


def first_zoom(feature):
    """What RULES should decide."""
    if is_essential(feature):
        return 0
    return MAX_ZOOM if feature["kind"] == "sight" else 2 if feature["importance"] < 90 else 0


def check_summary_counts_each_rule(region, summary):
    counts = collections.Counter(map(first_zoom, region))
    named = sum("properties" in feature for feature in region if not is_essential(feature))
    assert summary[-3:] == [f"rule 1: {counts[MAX_ZOOM]:,} features",
                            f"rule 2: {counts[2]:,} features",
                            f"rule 3: {named:,} features"]


def check_deepest_zoom_is_untouched(plain, ruled):
    assert ([tile for tile in ruled if tile.zoom == MAX_ZOOM]
            == [tile for tile in plain if tile.zoom == MAX_ZOOM])


def check_tiles_have_just_the_features_due(region, plain, ruled):
    """A tile that only held-back features reach isn't in the map at all."""
    def reaching(tiles):
        return {(tile.zoom, tile.column, tile.row): shown_or_listed(tile) for tile in tiles}

    due = {place: [number for number in numbers if first_zoom(region[number]) <= place[0]]
           for place, numbers in reaching(plain).items()}
    assert reaching(ruled) == {place: numbers for place, numbers in due.items() if numbers}


def check_tiles_have_just_the_properties_due(region, ruled):
    for tile in ruled:
        for part in tile.parts:
            source = region[part.number]
            are_due = tile.zoom >= 3 or is_essential(source)
            assert part.properties == (source.get("properties", {}) if are_due else {})


def main():
    region = list(make_region())
    _, plain = build(region)
    check_tiles_fit_and_keep_warnings(region, plain)
    check_least_important_go_first(region, plain)
    check_properties_and_points(region, plain)
    check_nothing_vanishes(plain)
    check_ring_road_has_no_gap(plain)
    check_every_fill(region, plain)
    check_omitted_lists_what_was_dropped(region, plain)

    with open("rules", "w") as file:
        file.write("\n".join(map(json.dumps, RULES)))
    summary, ruled = build(region, "--rules", "rules")
    check_tiles_fit_and_keep_warnings(region, ruled)
    check_summary_counts_each_rule(region, summary)
    check_deepest_zoom_is_untouched(plain, ruled)
    check_tiles_have_just_the_features_due(region, plain, ruled)
    check_tiles_have_just_the_properties_due(region, ruled)


main()
