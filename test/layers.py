#!/usr/bin/env python3
"""Trims and renders lists that have layers inside layers, and checks them with the model."""
from helpers.checks import check_render, check_trim
from helpers.frames import frame, with_layers
from helpers.program import read_demo

fading = read_demo("fading-dialog.txt")
check_trim(fading)
check_render(fading)

# The list is only worth checking while many layers stay, and some go.
layered = with_layers(frame(640, 480, 400, 300), 640, 480)
assert 10 <= check_trim(layered).count("unlayer") < layered.count("unlayer")
check_render(layered)
