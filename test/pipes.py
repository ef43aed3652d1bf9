#!/usr/bin/env python3
"""Runs the built program on pipes and redirected streams, as a shell sets them up."""
import subprocess
from pathlib import Path

RECORDING = b"screen 4 4\nfill blend 111111 0 0 4 4\nfill blend 222222 0 0 4 4\n"
TRIMMED = b"screen 4 4\nfill copy 222222 0 0 4 4\n"


def run(arguments):
    """Returns standard output and standard error. `wait` is for the readers in `>(…)`."""
    line = f'set -o pipefail; "$PROGRAM" {arguments} && wait'
    done = subprocess.run(["bash", "-c", line], capture_output=True, timeout=60)
    assert done.returncode == 0, (arguments, done.returncode, done.stderr)
    return done.stdout, done.stderr


Path("in").write_bytes(RECORDING)

# A recording can come from another program, such as one that unpacks it.
run("trim <(cat in) -o out")
assert Path("out").read_bytes() == TRIMMED
