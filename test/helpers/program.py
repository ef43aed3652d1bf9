"""Starts the built program, for the scripts in the folder above."""
import os
import resource
import subprocess
from pathlib import Path

DEMOS = Path(__file__).resolve().parents[2] / "demo"

# A small list for the scripts that are about files, and what it's trimmed to.
RECORDING = b"screen 4 4\nfill blend 111111 0 0 4 4\nfill blend 222222 0 0 4 4\n"
TRIMMED = b"screen 4 4\nfill copy 222222 0 0 4 4\n"


def read_demo(name):
    return (DEMOS / name).read_text()


def outcome_of(command, timeout=60, **options):
    """Returns a command's exit code, standard output and standard error."""
    options = {"stdout": subprocess.PIPE, "stderr": subprocess.PIPE, **options}
    done = subprocess.run(command, timeout=timeout, **options)
    return done.returncode, done.stdout, done.stderr


def attempt(arguments, **options):
    """Returns the program's outcome. The arguments are a list, or words with spaces between."""
    words = arguments.split() if isinstance(arguments, str) else arguments
    return outcome_of([os.environ["PROGRAM"], *words], **options)


def attempt_in_shell(arguments, setup, folder):
    """The same, where the arguments may redirect, and the shell has run some commands first."""
    return outcome_of(["bash", "-c", "; ".join([*setup, f'"$PROGRAM" {arguments}'])], cwd=folder)


def run(*arguments, cpu_seconds=None):
    """Returns what the program prints, and fails unless it succeeds."""
    limit = lambda: resource.setrlimit(resource.RLIMIT_CPU, (cpu_seconds, cpu_seconds))
    options = {"preexec_fn": limit, "timeout": 300} if cpu_seconds else {}
    exit_code, stdout, stderr = attempt(arguments, **options)
    assert exit_code == 0, (arguments, exit_code, stderr)
    return stdout.decode()


def refusal(message, exit_code=2):
    """Returns the outcome of a run that's refused."""
    return exit_code, b"", f"overdraw: {message}\n".encode()
