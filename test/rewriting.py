#!/usr/bin/env python3
"""Rewrites a recording while the built program reads it, as a recorder's next frame would."""
import os
import threading
from itertools import cycle
from pathlib import Path

from helpers.program import attempt, refusal

COMMANDS = ["trim in -o out --heat-map heat", "render in -o out"]


def frame(color):
    fills = (f"fill copy {color} {x} {y} 1 1\n" for y in range(1000) for x in range(1000))
    return f"screen 1000 1000\n{''.join(fills)}".encode()


RED, GREEN = frame("ff0000"), frame("00ff00")


def attempt_during(command, change):
    """Keeps calling `change` with each frame in turn, for as long as the command runs."""
    Path("in").write_bytes(RED)
    for name in ["out", "heat"]:
        Path(name).write_text("old")

    is_done = threading.Event()

    def record():
        for recording in cycle([GREEN, RED]):
            if is_done.is_set():
                return
            change(recording)

    recorder = threading.Thread(target=record)
    recorder.start()
    try:
        return attempt(command)
    finally:
        is_done.set()
        recorder.join()


def overwrite(recording):
    with open("in", "r+b") as file:
        for at in range(0, len(recording), 65536):
            file.write(recording[at : at + 65536])


def replace(recording):
    Path("next").write_bytes(recording)
    os.rename("next", "in")


for command in COMMANDS:
    outcome = attempt_during(command, overwrite)
    assert outcome == refusal("the list changed while it was read"), outcome
    assert Path("out").read_text() == Path("heat").read_text() == "old"

assert attempt_during(COMMANDS[0], replace)[0] == 0
assert Path("out").read_bytes() in [RED, GREEN]
