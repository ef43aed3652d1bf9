#!/usr/bin/env python3
"""Checks that the parts of a polygon outside the screen or its clip take little time."""
import random

from helpers.timing import render, trim

PAGE = "fill blend ffffff 0 0 3840 2160"


def waveform(count):
    rng = random.Random(1)
    return [(0, 1080), *((x, rng.randrange(600, 1560)) for x in range(count)), (count, 1080)]


def numbers(corners):
    return " ".join(f"{x} {y}" for x, y in corners)


def outcome(name, corners):
    """Returns the report and the picture of a polygon on a page."""
    text = numbers(corners)
    report, trimmed = trim(name, [PAGE, f"polygon blend 2060c0 {text}"])
    assert f"polygon copy 2060c0 {text}\n" in trimmed, name
    return report, render(name)


samples = waveform(2_880_000)
assert outcome("long", samples) == outcome("short", waveform(4000))

# Wherever the screen is along a waveform, only the samples near it matter.
for start in [1_440_000, 2_880_000 - 3840]:
    moved = [(x - start, y) for x, y in samples]
    near = [moved[0], *moved[start - 100 : start + 4000], moved[-1]]
    near[1:1] = [(near[1][0], 1080)]
    near[-1:-1] = [(near[-2][0], 1080)]
    assert outcome("long", moved) == outcome("short", near), start
    upright = [[(y, x) for x, y in corners] for corners in [moved, near]]
    assert outcome("long upright", upright[0]) == outcome("short upright", upright[1]), start

# These sides pass the screen in a row or two, and are beside it in hundreds.
rng = random.Random(2)
outcome("zigzag", [((-1) ** i * 10**9, rng.randrange(2160)) for i in range(2_000_000)])

# The same goes for what's beside a clip. A polygon draws the same in tiles as it does whole.
for name, corners in [
    ("tiled waveform", [(x * 3840 // 100_000, y) for x, y in waveform(100_000)]),
    ("tiled scribble", [(rng.randrange(3840), rng.randrange(2160)) for _ in range(30_000)]),
]:
    line = f"polygon blend 2060c0 {numbers(corners)}"
    places = [(x, y) for y in range(0, 2160, 256) for x in range(0, 3840, 256)]
    trim(name, [PAGE, *(f"clip {x} {y} 256 256\n{line}\nunclip" for x, y in places)])
    assert render("trimmed") == render(name) == outcome("whole", corners)[1], name
