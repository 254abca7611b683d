"""Runs the built server for the scripts beside this file."""
import contextlib
import os
import pathlib
import subprocess
import sys

sys.path.append(str(pathlib.Path(__file__).resolve().parent.parent / "demo"))

TOKEN = "a-token-for-the-adviser"
ADDRESS = ("127.0.0.1", int(os.environ["PORT"]))


@contextlib.contextmanager
def server(crash=False):
    """With `crash`, the server is killed at the end, and not asked to stop."""
    address = "%s:%d" % ADDRESS
    process = subprocess.Popen(
        [os.environ["PROGRAM"], "--gateways", address, "--advisers", address],
        env={**os.environ, "ADVISER_TOKEN": TOKEN, "DATA": "data"},
        stdout=subprocess.PIPE,
    )
    try:
        assert process.stdout.readline().startswith(b"listening")
        yield process
        if not crash:
            process.terminate()
            assert process.wait(20) == 0
    finally:
        process.kill()
        process.wait()


def figures(line):
    """Reads a report's `roof` line as exact milliwatt-hours."""
    words = line.split()[1:]
    return {name: int(value.replace(".", "")) for name, value in zip(words[::2], words[1::2])}


def energies(cut):
    """Reads a `cut` line's measured and likely costs as exact milliwatt-hours."""
    words = cut.replace(".", "").split()
    return int(words[3]), int(words[5])


def lines_of(kind, report):
    return [line for line in report if line.startswith(kind)]
