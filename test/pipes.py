#!/usr/bin/env python3
"""Checks that the built program writes the same bytes, whatever kinds of file a shell gives it."""
import tempfile
from itertools import product
from pathlib import Path

from helpers.program import RECORDING, TRIMMED, attempt_in_shell

# Each way to name the file @ is a command that prepares it, and then the argument.
INPUTS = [
    (":", "@"),
    (":", "<(cat @)"),
    (":", "/dev/stdin < @"),
    (":", "/dev/stdin < <(cat @)"),
    ("mkfifo @.pipe; (timeout 30 cp @ @.pipe &)", "@.pipe"),
]
OUTPUTS = [
    (":", "@"),
    ("echo old > @", "@"),
    ("ln -s @ @.link", "@.link"),
    (":", ">(cat > @)"),
    ("exec {fd_@}> @", "/dev/fd/$fd_@"),
    ("mkfifo @.pipe; (timeout 30 cp @.pipe @ &)", "@.pipe"),
]
STANDARD_OUTPUTS = [
    (":", "/dev/stdout > @"),
    (":", "/dev/stdout > >(cat > @)"),
    (":", "/dev/fd/1 > >(cat > @)"),
    ("ln -s /dev/stdout @.link", "@.link > @"),
    (":", "@ > @"),
]


def run_with(arguments, **ways):
    """Returns the bytes of each file that's named, then standard output and standard error."""
    setup = [way[0].replace("@", name) for name, way in ways.items()]
    words = {name: way[1].replace("@", name) for name, way in ways.items()}
    line = arguments.format(**words)
    with tempfile.TemporaryDirectory(dir=".") as folder:
        Path(folder, "list").write_bytes(RECORDING)

        # A pipe's other end holds standard error open, so this waits for that too.
        exit_code, stdout, stderr = attempt_in_shell(line, setup, folder)
        assert exit_code == 0, (setup, line, exit_code, stderr)
        return [*(Path(folder, name).read_bytes() for name in ways), stdout, stderr]


TRIM, RENDER = "trim {list} -o {out} --heat-map {heat}", "render {list} -o {out}"
PLAIN = INPUTS[0]

_, _, heat_map, report, _ = run_with(TRIM, list=PLAIN, out=PLAIN, heat=PLAIN)
for ways in product(INPUTS, OUTPUTS, OUTPUTS):
    written = run_with(TRIM, list=ways[0], out=ways[1], heat=ways[2])
    assert written == [RECORDING, TRIMMED, heat_map, report, b""], (ways, written)

_, picture, _, _ = run_with(RENDER, list=PLAIN, out=PLAIN)
for ways in product(INPUTS, OUTPUTS + STANDARD_OUTPUTS):
    assert run_with(RENDER, list=ways[0], out=ways[1]) == [RECORDING, picture, b"", b""], ways

# If standard output is one of the files, the report moves to standard error.
for ways in [
    *product(INPUTS, STANDARD_OUTPUTS, OUTPUTS),
    *product(INPUTS, OUTPUTS, STANDARD_OUTPUTS),
    *product([(":", "@ >> @"), (":", "/dev/stdin < @ >> @")], OUTPUTS, OUTPUTS),
]:
    written = run_with(TRIM, list=ways[0], out=ways[1], heat=ways[2])
    assert written == [RECORDING, TRIMMED, heat_map, b"", report], (ways, written)

# But not if all of it is being thrown away.
assert run_with("trim list -o /dev/null > /dev/null") == [b"", b""]

# Standard output then has just the list, without its remarks and unused textures.
BUTTON = b"""\
screen 20 10
# a remark
texture unused 1 1
00ff00
texture pill 9 1
00000000 ff000080 ff0000 ff0000 ff0000 ff0000 ff0000 ff000080 00000000
image blend pill 3 4 # button
"""
TRIMMED_BUTTON = b"""\
screen 20 10
texture pill 9 1
00000000 ff000080 ff0000 ff0000 ff0000 ff0000 ff0000 ff000080 00000000
image blend pill 4 4 1 1 1 0  # button
image copy pill 5 4 5 1 2 0  # button
image blend pill 10 4 1 1 7 0  # button
"""
Path("button").write_bytes(BUTTON)
assert run_with("trim ../button -o /dev/stdout --op-cost 2")[0] == TRIMMED_BUTTON
