#!/usr/bin/env python3
"""Names one file in each pair of roles, which is only allowed of a character device."""
import os
import pty
import termios
import threading
from itertools import product
from pathlib import Path

from helpers.program import RECORDING, attempt, refusal

# Each has the two names as {0} and {1}, and the refusal that a plain file or a pipe gets.
COMMANDS = [
    ("render {0} -o {1}", "--out would overwrite the list"),
    ("trim {0} -o {1}", "--out would overwrite the list"),
    ("trim {0} -o out --heat-map {1}", "--heat-map would overwrite the list"),
    ("trim in -o {0} --heat-map {1}", "--heat-map and --out are the same file"),
]


def reads_it(command):
    return command.split()[1] == "{0}"


def with_plain_files(command):
    """Returns what's written to the two names and then printed, if they're different files."""
    Path("first").write_bytes(RECORDING)
    _, report, _ = attempt(command.format("first", "second"))
    written = b"" if reads_it(command) else Path("first").read_bytes()
    return written + Path("second").read_bytes(), report


def on_terminal(command, names):
    """Pastes the list into a terminal, and returns all that the terminal then shows."""
    master, terminal = pty.openpty()
    settings = termios.tcgetattr(terminal)
    settings[1] &= ~termios.OPOST
    settings[3] &= ~termios.ECHO
    termios.tcsetattr(terminal, termios.TCSANOW, settings)
    os.write(master, RECORDING + b"\x04")
    names = [name or os.ttyname(terminal) for name in names]
    outcome = attempt(command.format(*names), stdin=terminal, stdout=terminal)
    assert outcome == (0, None, b""), (command, names, outcome)

    os.write(terminal, b"the end")
    shown = b""
    while not shown.endswith(b"the end"):
        shown += os.read(master, 4096)
    os.close(master)
    os.close(terminal)
    return shown.removesuffix(b"the end")


Path("in").write_bytes(RECORDING)
Path("plain").write_bytes(RECORDING)
os.mkfifo("pipe")

for command, message in COMMANDS:
    written, report = with_plain_files(command)
    standard = "/dev/stdin" if reads_it(command) else "/dev/stdout"
    for names in product([standard, None], ["/dev/stdout", None]):
        assert on_terminal(command, names) == written + report, (command, names)

    # As a list, /dev/null is empty, which is a mistake of its own.
    no_screen = refusal("line 1: a list has to begin with `screen WIDTH HEIGHT`", exit_code=1)
    expected = no_screen if reads_it(command) else (0, report, b"")
    assert attempt(command.format("/dev/null", "/dev/null")) == expected, command

    refused = refusal(message)
    assert attempt(command.format("plain", "plain")) == refused, command
    assert Path("plain").read_bytes() == RECORDING

    if reads_it(command):
        threading.Thread(target=Path("pipe").write_bytes, args=[RECORDING], daemon=True).start()
    else:
        assert attempt(command.format("/dev/stdout", "/dev/stdout")) == refused, command
    assert attempt(command.format("pipe", "pipe")) == refused, command
