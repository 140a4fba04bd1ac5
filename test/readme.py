#!/usr/bin/env python3
"""Checks that the built program, $PROGRAM, prints what README.md shows for each of its commands."""
import os
import pathlib
import re
import shlex
import subprocess

PROGRAM = os.path.abspath(os.environ["PROGRAM"])
ROOT = pathlib.Path(__file__).resolve().parent.parent
README = (ROOT / "README.md").read_text()

# A command is followed by its output, as far as the next blank line.
examples = re.findall(r"^    \$ tmp/main (.*)\n((?:    .*\n)+)", README, re.MULTILINE)
assert len(examples) == README.count("$ tmp/main") > 0
for command, shown in examples:
    words = shlex.split(command)
    expected = re.sub(r"^    ", "", shown, flags=re.MULTILINE)
    if "--json" in words:  # It's wrapped to fit the page.
        expected = re.sub(r"\n *", "", expected) + "\n"
    result = subprocess.run([PROGRAM, *words], cwd=ROOT, capture_output=True, text=True)
    assert (result.returncode, result.stdout, result.stderr) == (0, expected, ""), result

assert (ROOT / "examples/cafe.json").read_text() in README
