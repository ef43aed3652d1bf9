"""Runs the built program on a list, and fails if it takes too long."""
import os
import resource
import subprocess
from pathlib import Path

# Each run should take a few seconds. This is processor time, so a busy machine matters less.
MAX_SECONDS = 15


def run(*arguments, seconds=MAX_SECONDS):
    limit = lambda: resource.setrlimit(resource.RLIMIT_CPU, (seconds, seconds))
    command = [os.environ["PROGRAM"], *arguments]
    return subprocess.check_output(command, text=True, preexec_fn=limit, timeout=300)


def trim(name, lines, *options, seconds=MAX_SECONDS):
    """Saves the lines as a list for a 4K screen. Returns the report and the trimmed list."""
    Path(name).write_text("\n".join(["screen 3840 2160", *lines]))
    report = run("trim", name, "-o", "trimmed", *options, seconds=seconds)
    return report, Path("trimmed").read_text()


def render(name):
    run("render", name, "-o", "picture.png")
    return Path("picture.png").read_bytes()
