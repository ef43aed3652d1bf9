#!/usr/bin/env python3
"""Checks that no link leads the built program to overwrite the recording, or its own output."""
import os
import subprocess

RECORDING = "screen 4 4\nfill blend 111111 0 0 4 4\nfill blend 222222 0 0 4 4\n"


def read(path):
    with open(path) as file:
        return file.read()


def expect_refusal(arguments, message):
    command = [os.environ["PROGRAM"], *arguments.split()]
    done = subprocess.run(command, capture_output=True, text=True)
    outcome = (done.returncode, done.stdout, done.stderr)
    assert outcome == (2, "", f"overdraw: {message}\n"), (arguments, outcome)
    assert read("in") == RECORDING, arguments


with open("in", "w") as file:
    file.write(RECORDING)
os.link("in", "hard")
os.symlink("in", "soft")
os.symlink("soft", "softer")
os.symlink(".", "folder")

for alias in ["hard", "soft", "softer", "folder/in"]:
    for recording, output in [("in", alias), (alias, "in")]:
        expect_refusal(f"render {recording} -o {output}", "--out would overwrite the list")
        expect_refusal(f"trim {recording} -o {output}", "--out would overwrite the list")
        expect_refusal(
            f"trim {recording} -o out --heat-map {output}", "--heat-map would overwrite the list"
        )
        assert not os.path.exists("out") and read(alias) == RECORDING

SAME_OUTPUT = "--heat-map and --out are the same file"
expect_refusal("trim in -o out --heat-map folder/out", SAME_OUTPUT)
assert not os.path.exists("out")

# A link to a file that doesn't exist yet only leads there once the list has been saved.
os.symlink("out", "dangling")
for out, heat_map in [("out", "dangling"), ("dangling", "out")]:
    expect_refusal(f"trim in -o {out} --heat-map {heat_map}", SAME_OUTPUT)
    assert read("out") == "screen 4 4\nfill copy 222222 0 0 4 4\n"
    os.remove("out")
