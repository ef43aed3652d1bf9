#!/usr/bin/env python3
"""Trims a list in which many layers hold one operation, and checks it with the model."""
import re

from helpers.checks import check_trim
from helpers.frames import frame, with_lone_layers

# Many layers fold, and others stay. Folded paint is known by an alpha that `frame` doesn't give.
trimmed = check_trim(with_lone_layers(frame(320, 240, 150, 200), 320, 240))
folded = set(re.findall(r"blend \w{6}(?!28|80|fe)\w\w .*# (.*)", trimmed))
assert len(folded) >= 10 and trimmed.count("unlayer") >= 10
