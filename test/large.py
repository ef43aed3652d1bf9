#!/usr/bin/env python3
"""Trims large lists with the built program, and checks that each renders the same afterward."""
import filecmp
import random
import re

from helpers.pictures import read_png
from helpers.program import DEMOS, run

rng = random.Random(1)


def check(path):
    """Returns how many pixels the list writes, before and after it's trimmed."""
    report = run("trim", path, "-o", "trimmed", "--heat-map", "heat.png")
    run("render", path, "-o", "before.png")
    run("render", "trimmed", "-o", "after.png")
    assert filecmp.cmp("before.png", "after.png", shallow=False), path
    counts = re.search(r"pixels written +(\S+) +(\S+)", report).groups()
    before, after = (int(count.replace(",", "")) for count in counts)
    assert after <= before, path
    return before, after


def check_lines(name, lines):
    with open(name, "w") as file:
        file.write("\n".join(lines))
    return check(name)


def color():
    return f"{rng.randrange(1 << 24):06x}{rng.choice([0, 40, 254, 255, 255, 255]):02x}"


def busy_frame(width, height, op_count, max_side):
    yield f"screen {width} {height}"
    yield "texture card 200 200"
    for y in range(200):
        is_edge = [min(x, y, 199 - x, 199 - y) < 20 for x in range(200)]
        yield " ".join(color() if edge else f"{rng.randrange(1 << 24):06x}" for edge in is_edge)
    for _ in range(op_count):
        x, y = rng.randrange(-100, width), rng.randrange(-100, height)
        box = f"{x} {y} {rng.randrange(max_side)} {rng.randrange(max_side)}"
        near = lambda: f"{x + rng.randrange(max_side)} {y + rng.randrange(max_side)}"
        kind = rng.randrange(10)
        if kind == 0:
            yield f"screen-copy {box} {near()}"
        elif kind == 1:
            yield f"image blend card {x} {y}"
        elif kind == 2:
            yield f"clip {box}\npolygon blend {color()} {near()} {near()} {near()} {near()}\nunclip"
        else:
            yield f"fill blend {color()} {box}"


def bar_chart():
    yield "screen 3840 2160"
    yield from ["fill blend 20406080 0 0 3840 2160"] * 20
    yield from (f"fill blend ffffff {2 * x} 0 1 {200 + x}" for x in range(1920))


def small_layers(count):
    """If each took time by the screen's size, these would take minutes."""
    yield "screen 8192 8192"
    for _ in range(count):
        x, y = rng.randrange(8192), rng.randrange(8192)
        yield f"layer {rng.randrange(256)} {x} {y} 20 20"
        yield f"fill blend {color()} {x + 2} {y + 2} 30 10\nunlayer"


def deepest_layers():
    """Has as many layers and as many pixels open as a list may."""
    yield "screen 2048 2048"
    for depth in range(64):
        yield f"layer 254 0 0 2048 2048\nfill blend {color()} {16 * depth} {16 * depth} 1024 1024"
    yield from ["unlayer"] * 64


def table():
    """Has a layer for each divider, and one for a shade that's cut into pieces around the cells."""
    yield "screen 3840 2160\nfill blend ffffff 0 0 3840 2160"
    for y in range(0, 2160, 40):
        yield f"layer 30 0 0 3840 2160\nfill blend 000000 0 {y} 3840 1\nunlayer"
    yield "layer 100 0 0 3840 2160\nfill blend 000000 0 0 3840 2160\nunlayer"
    for y in range(5, 2160, 40):
        yield from (f"fill blend 2060c0 {x} {y} 60 30" for x in range(0, 3840, 80))


before, after = check(DEMOS / "dashboard.txt")
assert after < before / 4
heat = read_png("heat.png")
assert (len(heat[0]), len(heat)) == (800, 500)

before, after = check_lines("busy", busy_frame(3840, 2160, 100_000, 300))
assert after < before / 20

check_lines("bars", bar_chart())
check_lines("largest screen", busy_frame(16384, 16384, 1000, 2000))
check_lines("small layers", small_layers(100_000))
check_lines("deepest layers", deepest_layers())

check_lines("table", table())
with open("trimmed") as file:
    assert "layer" not in file.read()
