"""Runs the built program, for the scripts in this folder."""
import os
import subprocess


def run(*arguments):
    """The exit code and the output, whether or not it succeeds."""
    return subprocess.run([os.environ["PROGRAM"], *map(str, arguments)], capture_output=True)


def svg_file(*arguments):
    """The bytes of the SVG, from a run that has to succeed without a word."""
    result = run(*arguments)
    assert (result.returncode, result.stderr) == (0, b""), (arguments, result.stderr)
    return result.stdout


def guests(*roles, **names):
    """The options that book these roles, and that book and name those."""
    entries = [*roles, *(f"{role}={name}" for role, name in names.items())]
    return [word for entry in entries for word in ("--guest", entry)]
