#!/usr/bin/env python3
"""Checks that another decoder reads back the pixels that the built program drew."""
import random
from pathlib import Path

from helpers.checks import check_render
from helpers.frames import frame
from helpers.pictures import read_png
from helpers.program import read_demo, run

WIDTH, HEIGHT = 300, 400
rng = random.Random(1)
lines = [f"screen {WIDTH} {HEIGHT}"]
expected = [[0] * WIDTH for _ in range(HEIGHT)]


def fill(color, x, y, width):
    lines.append(f"fill copy {color:06x} {x} {y} {width} 1")
    expected[y][x : x + width] = [color] * width


# Bars of every length make runs of every length, and noise uses every byte. The last rows repeat.
for y in range(WIDTH):
    fill([0x102030, 0x102000, 0x100000][y % 3], 0, y, y + 1)
for x in range(WIDTH):
    for y in range(WIDTH, WIDTH + 20):
        fill(rng.randrange(1 << 24), x, y, 1)

Path("list").write_text("\n".join(lines))
run("render", "list", "-o", "out.png")
assert read_png("out.png") == expected

# Other scripts rely on `render`, so it's compared with the model at a real size too.
check_render(read_demo("dashboard.txt"))
check_render(frame(640, 480, 200, 400))
