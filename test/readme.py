#!/usr/bin/env python3
"""Runs the examples in README.md in order, and checks that each prints just what's shown."""

import os
import re
import subprocess
from pathlib import Path

PROJECT = Path(__file__).resolve().parent.parent

# This folder starts empty, and stands for a fresh checkout after `stet build`.
Path("sample").symlink_to(PROJECT / "sample")
Path("tmp").mkdir()
Path("tmp/main").symlink_to(os.environ["PROGRAM"])

page = (PROJECT / "README.md").read_text(encoding="utf-8")
examples = re.findall(r"^    \$ (.*)\n((?:    (?!\$ ).*\n)*)", page, re.MULTILINE)
assert examples

for command, shown in examples:
    done = subprocess.run(command, shell=True, capture_output=True, timeout=60)

    # A worksheet begins with a byte order mark, which a terminal doesn't show.
    printed = done.stdout.decode("utf-8-sig").splitlines()
    expected = [line.removeprefix("    ") for line in shown.splitlines()]
    assert (done.returncode, done.stderr, printed) == (0, b"", expected), (command, done)
