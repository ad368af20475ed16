#!/usr/bin/env python3
"""Runs the built program, $PROGRAM, on identifiers that were made to have one hash.

They all collide under src/id_set.stet's mixing unless it's salted, and then take minutes.
"""
import os
import subprocess

COUNT = 400_000


def splitmix(n):
    n = (n ^ (n >> 30)) * 0xBF58476D1CE4E5B9 % 2**64
    n = (n ^ (n >> 27)) * 0x94D049BB133111EB % 2**64
    return n ^ (n >> 31)


with open("claims", "w") as file:
    for n in range(COUNT):
        print((splitmix(n).to_bytes(8, "little") + n.to_bytes(8, "little")).hex(), file=file)

run = subprocess.run(
    [os.environ["PROGRAM"], "claims", "/dev/null", "--out", "report",
     "--claims-pattern", "x" * 32, "--payments-pattern", "x" * 32],
    capture_output=True,
    text=True,
    timeout=30,
)
assert run.returncode == 1, run
assert run.stdout.endswith(f"left over: {COUNT:,} claims and 0 payments\n"), run
