#!/usr/bin/env python3
"""Trims lists that have a lot to split at the default cost, and checks them with the model."""
import re
from collections import Counter

from helpers.checks import check_trim
from helpers.frames import frame
from helpers.program import read_demo

check_trim(read_demo("dashboard.txt"))

split = Counter()
for size in [(640, 480, 200, 400), (1000, 333, 400, 300), (1920, 1080, 1500, 500)]:
    pieces = Counter(re.findall(r"# (\S+) (\d+)", check_trim(frame(*size))))
    split.update(kind for (kind, _), count in pieces.items() if count > 1)

# The lists are only worth checking while many operations are split.
assert min(split["fill"], split["polygon"], split["image"]) >= 30, split
assert split["screen-copy"] == 0
