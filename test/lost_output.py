#!/usr/bin/env python3
"""Checks that the built program, $PROGRAM, exits with 3 when its answer doesn't get out."""
import os
import pathlib
import subprocess

HARBOR = pathlib.Path(__file__).parent / "../examples/harbor.json"
COMMANDS = [
    ["check", HARBOR],
    ["labels", HARBOR],
    ["advise", "--avoid", "gluten", "--json", HARBOR],
    ["compare", HARBOR, HARBOR],
    ["--help"],
]


def check_lost(stdout):
    for command in COMMANDS:
        arguments = [os.environ["PROGRAM"], *command]
        result = subprocess.run(arguments, stdout=stdout, stderr=subprocess.PIPE, text=True)
        assert result.returncode == 3, result
        assert result.stderr.startswith("allergens: the output is incomplete: "), result


# The reader has gone.
reader, writer = os.pipe()
os.close(reader)
check_lost(writer)

# Every write fails.
with open(os.devnull, "rb") as read_only:
    check_lost(read_only)

# The disk is full. Not every system has this device.
if os.path.exists("/dev/full"):
    with open("/dev/full", "wb") as full:
        check_lost(full)
