#!/usr/bin/env python3
"""Runs README.md's examples with the built program, $PROGRAM, and expects the output that it shows."""
import os
import pathlib
import re
import subprocess

PROJECT = pathlib.Path(__file__).resolve().parent.parent

# This stands in for the page's `stet build`.
os.mkdir("tmp")
os.symlink(os.environ["PROGRAM"], "tmp/calibrate")
os.symlink(PROJECT / "examples", "examples")

# An example is an indented command after a $, and then the indented lines that it prints.
page = (PROJECT / "README.md").read_text(encoding="utf-8")
examples = re.findall(r"^    \$ (.*)\n((?:    (?!\$ ).*\n)*)", page, re.MULTILINE)
assert examples
for command, shown in examples:
    done = subprocess.run(f"exec 2>&1; {command}", shell=True, capture_output=True, text=True)
    assert done.returncode == 0, (command, done.stdout)
    assert done.stdout == re.sub(r"(?m)^    ", "", shown), (command, done.stdout)
