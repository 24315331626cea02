"""Starts the built program. Its options are one string, with spaces between them."""
import os
import subprocess


def command(options):
    return [os.environ["PROGRAM"], *options.split()]


def run(options, stdout=subprocess.PIPE, check=True, timeout=None):
    """Waits for the program, which has to succeed unless `check` is false."""
    ended = subprocess.run(command(options), stdout=stdout, stderr=subprocess.PIPE, timeout=timeout)

    # Python's text mode would hide a change of line ends.
    ended.stdout, ended.stderr = (ended.stdout or b"").decode(), ended.stderr.decode()
    if check and ended.returncode != 0:
        raise SystemExit(f"{options}: it exited with {ended.returncode}: {ended.stderr}")
    return ended
