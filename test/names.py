#!/usr/bin/env python3
"""Sketches a very crowded tile at the greatest width, and accounts for each of its names."""
import json, os, random, re, subprocess

COUNT, WIDTH = 50_000, 2000


def run(*arguments, **options):
    return subprocess.run([os.environ["PROGRAM"], *arguments], check=True, capture_output=True,
                          **options).stdout.decode().split("\n")[:-1]


random.seed(1)
places = {f"é{number}": (random.randrange(WIDTH), random.randrange(WIDTH))
          for number in range(COUNT - 1)}
places["long" * 250_000] = (0, 0)
features = [{"id": number, "kind": random.choice(["sight", "shelter", "hazard"]), "importance": 0,
             "point": point, "properties": {"name": name}}
            for number, (name, point) in enumerate(places.items())]
run("build", "-", "-o", "map", "--max-zoom", "0", "--tile-size", str(WIDTH), "--limit", "10000000",
    input="\n".join(map(json.dumps, features)).encode())

plain = run("sketch", "map", "0/0/0", "--width", str(WIDTH))
*named, last = run("sketch", "map", "0/0/0", "--width", str(WIDTH), "--names")
assert list(map(len, named)) == list(map(len, plain))

written = []
for line, (before, after) in enumerate(zip(plain, named)):
    assert "][" not in after, "two names touch"
    restored = list(after)
    for found in re.finditer(r"\[(.*?)\]", after):
        (x, y), (start, end) = places[found[1]], found.span()
        assert line == y // 2 + 1 and x + 1 in (start - 1, end), "a name isn't beside its dot"
        assert set(before[start:end]) <= set(" *"), "a name hides a warning or the frame"
        restored[start:end] = before[start:end]
        written.append(found[1])
    assert "".join(restored) == before

assert len(set(written)) == len(written) > COUNT // 2
assert last == f"no room for {COUNT - len(written):,} names"
