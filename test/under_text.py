#!/usr/bin/env python3
"""Checks that paint that hides nothing is quick to trim, however much small stuff lies over it."""
import random
import re

from helpers.timing import render, trim

rng = random.Random(1)


def letters():
    """Gives 60 textures of 10 by 16, each a few strokes with soft edges."""
    for i in range(60):
        xs, ys = rng.sample(range(1, 8), 2), rng.sample(range(2, 14), 2)
        yield f"texture g{i} 10 16"
        for y in range(16):
            ink = lambda x: 1 < y < 14 and 0 < x < 9 and (x in xs or y in ys)
            shade = lambda x: "000000" if ink(x) else "00000080" if ink(x - 1) else "00000000"
            yield " ".join(map(shade, range(10)))


def ragged_letters():
    for i in range(60):
        yield f"texture g{i} 10 16"
        for _ in range(16):
            yield " ".join(rng.choices(["000000", "00000080", "00000000"], k=10))


def underlined_text():
    for y in range(0, 2160, 18):
        yield from (f"image blend g{rng.randrange(60)} {x} {y}" for x in range(0, 3840, 10))
        yield f"fill blend 000000 0 {y + 17} {rng.randint(300, 3840)} 1"


def place():
    return f"{rng.randrange(3840)} {rng.randrange(2160)}"


def box(max_side):
    return f"{place()} {rng.randint(1, max_side)} {rng.randint(1, max_side)}"


def fills(count):
    return [f"fill blend 2060c020 {box(2000)}" for _ in range(count)]


def check(name, lines):
    """Returns the pixels that each operation with a label wastes and saves."""
    report, _ = trim(name, lines, "--top", "100000")
    rows = re.findall(r"^ *\d+  \S+ +\S+ +(\S+) +(\S+) .*  (\w+)$", report, re.MULTILINE)
    return {label: [int(n.replace(",", "")) for n in numbers] for *numbers, label in rows}


trim("plot", [*letters(), *fills(10_000), *underlined_text()])
assert render("trimmed") == render("plot")

# Any kind of paint that hides nothing meets the same small holes again and again.
mist = ["texture mist 800 600", *[" ".join(["2060c020"] * 800)] * 600]
solid = "fill copy 2060c0 0 0 3840 2160"
PAINTS = {
    "washes": ["fill blend 2060c020 0 0 3840 2160"] * 100,
    "polygons": [f"polygon blend 2060c020 {place()} {place()} {place()}" for _ in range(3000)],
    "images": [*mist, *(f"image blend mist {place()}" for _ in range(5000))],
    "layers": [f"layer 30 {box(2000)}\n{solid}\nunlayer" for _ in range(5000)],
}
text = [*ragged_letters(), *underlined_text()]
for name, paint in PAINTS.items():
    trim(name, [*paint, *text])

# Even then, large holes are cut out, and opaque paint is cut as it would be by itself.
page, dialog = "fill blend ffffff 0 0 3840 2160 # page", "fill blend eeeeee 1201 703 1000 600"
wash = "fill blend 2060c020 0 0 3840 2160 # wash"
alone = check("alone", [page, wash, *text, dialog])
crowded = check("crowded", [page, wash, *fills(10_000), *text, dialog])
assert crowded["page"] == alone["page"]
assert crowded["wash"][0] == alone["wash"][0] and crowded["wash"][1] >= 1000 * 600

million = fills(1_000_000)
trim("million", million, seconds=5)
dots = [f"fill blend 000000 {box(10)}" for _ in range(1000)]
trim("million under dots", [*million, *dots], seconds=20)
