"""Compares what the built program does with what model.py says."""
import random
import re
from pathlib import Path

from .model import Screen
from .pictures import read_png
from .program import run


def check_trim(recording):
    """Returns the trimmed list."""
    Path("list").write_text(recording)
    report = run("trim", "list", "-o", "trimmed", "--heat-map", "heat.png")
    trimmed = Path("trimmed").read_text()

    # Both start on the same noise, so that paint that's missing shows even if it's black.
    before, after = (Screen(text, random.Random(2).randbytes) for text in [recording, trimmed])
    assert after.rows == before.rows
    for row_before, row_after in zip(before.heat(), after.heat()):
        assert all(now <= was for was, now in zip(row_before, row_after))

    assert re.search(f"pixels written +{before.written:,} +{after.written:,}\n", report)
    assert re.search(f"pixels blended +{before.blended:,} +{after.blended:,}\n", report)

    # A pixel's shade in the heat map goes by how often the recording writes it, up to 24 times.
    counts = (min(count, 24) for row in before.heat() for count in row)
    shades = set(zip(counts, (shade for row in read_png("heat.png") for shade in row)))
    assert len(shades) == len(dict(shades)) == len({shade for _, shade in shades})
    return trimmed


def check_render(recording):
    Path("list").write_text(recording)
    run("render", "list", "-o", "picture.png")
    assert read_png("picture.png") == Screen(recording, bytes).pixels()
