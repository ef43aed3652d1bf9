"""Trims or renders a list for a 4K screen, and fails if that takes too long."""
from pathlib import Path

from .program import run

# Each run should take a few seconds. This is processor time, so a busy machine matters less.
MAX_SECONDS = 15


def trim(name, lines, *options, seconds=MAX_SECONDS):
    """Saves the lines as a list. Returns the report and the trimmed list."""
    Path(name).write_text("\n".join(["screen 3840 2160", *lines]))
    report = run("trim", name, "-o", "trimmed", *options, cpu_seconds=seconds)
    return report, Path("trimmed").read_text()


def render(name):
    run("render", name, "-o", "picture.png", cpu_seconds=MAX_SECONDS)
    return Path("picture.png").read_bytes()
