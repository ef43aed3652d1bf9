#!/usr/bin/env python3
"""Trims lists that have a lot to split at the default cost, and checks them with model.py."""
import random
import re
from collections import Counter

from helpers.model import Screen
from helpers.pictures import read_png
from helpers.program import DEMOS, run

rng = random.Random(1)


def check(recording):
    """Returns the trimmed list."""
    with open("list", "w") as file:
        file.write(recording)
    report = run("trim", "list", "-o", "trimmed", "--heat-map", "heat.png")
    with open("trimmed") as file:
        trimmed = file.read()

    # Both start on the same noise, so that paint that's missing shows even if it's black.
    before, after = (Screen(text, random.Random(2).randbytes) for text in [recording, trimmed])
    assert after.rows == before.rows
    for row_before, row_after in zip(before.heat(), after.heat()):
        assert all(now <= was for was, now in zip(row_before, row_after))

    assert re.search(f"pixels written +{before.written:,} +{after.written:,}\n", report)
    assert re.search(f"pixels blended +{before.blended:,} +{after.blended:,}\n", report)

    # A pixel's shade in the heat map goes by how often the recording writes it, up to 24 times.
    counts = (min(count, 24) for row in before.heat() for count in row)
    shades = set(zip(counts, (shade for row in read_png("heat.png") for shade in row)))
    assert len(shades) == len(dict(shades)) == len({shade for _, shade in shades})
    return trimmed


def color():
    return f"{rng.randrange(1 << 24):06x}{rng.choice([0, 40, 128, 254, 255, 255, 255, 255]):02x}"


def texture(name, width, height):
    rows = [[color()] * width for _ in range(height)]
    for _ in range(8):
        left, right = sorted(rng.sample(range(width + 1), 2))
        top, bottom = sorted(rng.sample(range(height + 1), 2))
        stripes = [color()] * width if rng.random() < 0.8 else [color() for _ in range(width)]
        for row in rows[top:bottom]:
            row[left:right] = stripes[left:right]
    return [f"texture {name} {width} {height}", *(" ".join(row) for row in rows)]


def frame(width, height, op_count, max_side):
    """Each operation's label is its kind and its number, so that its pieces can be counted."""
    lines, depth = [f"screen {width} {height}", *texture("a", 200, 130), *texture("b", 70, 190)], 0
    for number in range(op_count):
        x, y = rng.randrange(-50, width), rng.randrange(-50, height)
        side = rng.choice([max_side // 8, max_side // 2, max_side])
        box = f"{x} {y} {rng.randrange(side)} {rng.randrange(side)}"
        near = lambda: f"{x + rng.randrange(-side, side)} {y + rng.randrange(-side, side)}"
        mode, name = rng.choice(["blend", "blend", "blend", "copy"]), rng.choice("ab")
        corners = " ".join(near() for _ in range(rng.randint(3, 8)))
        line = rng.choice(
            [
                *[f"fill {mode} {color()} {box}"] * 4,
                *[f"polygon {mode} {color()} {corners}"] * 2,
                f"image {mode} {name} {x} {y}",
                f"image {mode} {name} {box} {rng.randrange(-20, 60)} {rng.randrange(-20, 60)}",
                f"screen-copy {box} {near()}",
            ]
        )
        if rng.random() < 0.1:
            lines.append(f"clip {x - 20} {y - 20} {width // 2} {height // 2}")
            depth += 1
        lines.append(f"{line}  # {line.split()[0]} {number}")
        if depth > 0 and rng.random() < 0.6:
            lines.append("unclip")
            depth -= 1
    return "\n".join(lines)


def with_layers(recording, width, height):
    """Puts runs of a frame's operations in layers, which may be inside others."""
    lines, open_count, depth = [], 0, 0
    for line in recording.split("\n"):
        if "#" in line and depth == 0:
            if open_count > 0 and rng.random() < 0.15:
                lines.append("unlayer")
                open_count -= 1
            if open_count < 3 and rng.random() < 0.15:
                opacity = rng.choice([0, 1, 77, 128, 200, 254, 255, 255])
                x, y = rng.randrange(-20, width // 3), rng.randrange(-20, height // 3)
                lines.append(f"layer {opacity} {x} {y} {width * 3 // 4} {height * 3 // 4}")
                open_count += 1
        depth += line.startswith("clip") - line.startswith("unclip")
        lines.append(line)
    return "\n".join(lines + ["unlayer"] * open_count)


def with_lone_layers(recording, width, height):
    """Gives half of a frame's operations a layer each."""
    lines = []
    for line in recording.split("\n"):
        if "#" in line and rng.random() < 0.5:
            line = f"layer {rng.randrange(1, 255)} 0 0 {width} {height}\n{line}\nunlayer"
        lines.append(line)
    return "\n".join(lines)


demo, fading = ((DEMOS / name).read_text() for name in ["dashboard.txt", "fading-dialog.txt"])
check(demo)
check(fading)

split = Counter()
for size in [(640, 480, 200, 400), (1000, 333, 400, 300), (1920, 1080, 1500, 500)]:
    pieces = Counter(re.findall(r"# (\S+) (\d+)", check(frame(*size))))
    split.update(kind for (kind, _), count in pieces.items() if count > 1)

# The lists are only worth checking while many operations are split.
assert min(split["fill"], split["polygon"], split["image"]) >= 30, split
assert split["screen-copy"] == 0

layered = with_layers(frame(640, 480, 400, 300), 640, 480)
trimmed = check(layered)
assert 10 <= trimmed.count("unlayer") < layered.count("unlayer")

# Other scripts rely on `render`, so it's compared with the model at a real size too.
for recording in [demo, frame(640, 480, 200, 400), fading, layered]:
    with open("list", "w") as file:
        file.write(recording)
    run("render", "list", "-o", "picture.png")
    assert read_png("picture.png") == Screen(recording, bytes).pixels()

# Many layers fold, and others stay. Folded paint is known by an alpha that `color` doesn't give.
trimmed = check(with_lone_layers(frame(320, 240, 150, 200), 320, 240))
folded = set(re.findall(r"blend \w{6}(?!28|80|fe)\w\w .*# (.*)", trimmed))
assert len(folded) >= 10 and trimmed.count("unlayer") >= 10
