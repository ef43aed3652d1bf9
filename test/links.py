#!/usr/bin/env python3
"""Checks that no link leads the built program to overwrite the recording, or its own output."""
import os
from pathlib import Path

from helpers.program import RECORDING, TRIMMED, attempt, refusal


def expect_refusal(arguments, message):
    outcome = attempt(arguments)
    assert outcome == refusal(message), (arguments, outcome)
    assert Path("in").read_bytes() == RECORDING, arguments


Path("in").write_bytes(RECORDING)
os.link("in", "hard")
os.symlink("in", "soft")
os.symlink("soft", "softer")
os.symlink(".", "folder")

for alias in ["hard", "soft", "softer", "folder/in"]:
    for recording, output in [("in", alias), (alias, "in")]:
        expect_refusal(f"render {recording} -o {output}", "--out would overwrite the list")
        expect_refusal(f"trim {recording} -o {output}", "--out would overwrite the list")
        expect_refusal(
            f"trim {recording} -o out --heat-map {output}", "--heat-map would overwrite the list"
        )
        assert not os.path.exists("out") and Path(alias).read_bytes() == RECORDING

SAME_OUTPUT = "--heat-map and --out are the same file"
expect_refusal("trim in -o out --heat-map folder/out", SAME_OUTPUT)
assert not os.path.exists("out")

# A link to a file that doesn't exist yet only leads there once the list has been saved.
os.symlink("out", "dangling")
for out, heat_map in [("out", "dangling"), ("dangling", "out")]:
    expect_refusal(f"trim in -o {out} --heat-map {heat_map}", SAME_OUTPUT)
    assert Path("out").read_bytes() == TRIMMED
    os.remove("out")
