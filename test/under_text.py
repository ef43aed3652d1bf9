#!/usr/bin/env python3
"""Checks that paint that hides nothing is quick to trim, however much small stuff lies over it."""
import random

from timing import render, trim

rng = random.Random(1)


def letters():
    """Gives 60 textures of 10 by 16, each a few strokes with soft edges."""
    for i in range(60):
        xs, ys = rng.sample(range(1, 8), 2), rng.sample(range(2, 14), 2)
        yield f"texture g{i} 10 16"
        for y in range(16):
            ink = lambda x: 1 < y < 14 and 0 < x < 9 and (x in xs or y in ys)
            shade = lambda x: "000000" if ink(x) else "00000080" if ink(x - 1) else "00000000"
            yield " ".join(map(shade, range(10)))


def underlined_text():
    for y in range(0, 2160, 18):
        yield from (f"image blend g{rng.randrange(60)} {x} {y}" for x in range(0, 3840, 10))
        yield f"fill blend 000000 0 {y + 17} {rng.randint(300, 3840)} 1"


def place():
    return f"{rng.randrange(3840)} {rng.randrange(2160)}"


def box(max_side):
    return f"{place()} {rng.randint(1, max_side)} {rng.randint(1, max_side)}"


def fills(count):
    return [f"fill blend 2060c020 {box(2000)}" for _ in range(count)]


trim("plot", [*letters(), *fills(10_000), *underlined_text()])
assert render("trimmed") == render("plot")
