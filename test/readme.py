#!/usr/bin/env python3
"""Runs the demo as README.md does, and checks that it prints what's shown there."""
import os
import pathlib
import re
import subprocess
import textwrap

from serving import ADDRESS, TOKEN, server

PROJECT = pathlib.Path(__file__).resolve().parent.parent

readme = (PROJECT / "README.md").read_text(encoding="utf-8")
example = re.search(r"^    > REPORT .*?^    The true costs.*?\n", readme, re.M | re.S)
shown = textwrap.dedent(example[0])

with server():
    printed = subprocess.check_output(
        [PROJECT / "demo/house.py", str(ADDRESS[1]), "elm-12"],
        env={**os.environ, "ADVISER_TOKEN": TOKEN},
        text=True,
    )

# Each … stands for one line or more.
pattern = r"(.+\n)+".join(re.escape(part) for part in shown.split("…\n"))
assert re.fullmatch(pattern, printed), printed
