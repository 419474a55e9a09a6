"""Runs the built program."""
import os
import subprocess


def run(seed, count, *options, cwd=None):
    """Returns what it prints for this puzzle. It has to succeed, and with no warning."""
    command = [os.environ["PROGRAM"], "--seed", str(seed), "--lamps", str(count), *options]
    outcome = subprocess.run(command, cwd=cwd, capture_output=True, encoding="utf-8")
    assert (outcome.returncode, outcome.stderr) == (0, ""), (command, outcome.stderr)
    return outcome.stdout
