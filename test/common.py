"""What the scripts in this folder share. It has no #! line, so it isn't run as a test."""
import os
import subprocess
import sys

PAIRS = bytes.maketrans(b"ACGT", b"TGCA")


def opposite(letters):
    """Returns the other strand of a str or of bytes."""
    return letters.translate(PAIRS)[::-1]


def run(arguments):
    """Runs the built program, which has to succeed. The result has its `stdout` and `stderr`."""
    command = [os.environ["PROGRAM"], *arguments.split()]
    result = subprocess.run(command, capture_output=True, text=True)
    if result.returncode != 0:
        sys.exit(f"with {arguments[:200]}, it exited with {result.returncode}: {result.stderr}")
    return result
