#!/usr/bin/env python3
"""Times a puzzle maker's batch of a dozen pairs, and checks that each prints just what the plain
search printed for it. It runs $PROGRAM, or else tmp/main."""
import hashlib
import os
import subprocess
import sys
import time
from pathlib import Path

TOP = Path(__file__).resolve().parent.parent
PROGRAM = os.environ.get("PROGRAM", TOP / "tmp/main")

# The two silhouettes, the options, and how the SHA-256 of the output begins.
BATCH = [
    ("batch/duck-40", "batch/mug-40", "-m 4 -e 200 --one-sided", "ec325a1a6a9d"),
    ("teapot", "cat", "-m 4 -e 400", "4671dc8f3451"),
    ("batch/fish-64", "batch/house-64", "-m 5 -e 300 --one-sided", "3552f9e76f58"),
    ("batch/rabbit-68", "batch/kettle-68", "-m 6 -e 200", "87ace3f0717c"),
    ("batch/dog-72", "batch/teapot-72", "-m 4 -e 300 --one-sided", "aacc4dea8552"),
    ("batch/whale-80", "batch/cat-80", "-m 5 -e 300", "aef1654b5e19"),
    ("batch/mug-85", "batch/rabbit-85", "-m 8 -e 200 --one-sided", "cbc7dc154fdb"),
    ("batch/kettle-90", "batch/duck-90", "-m 6 -e 250", "a7c55251c6e3"),
    ("batch/house-100", "batch/dog-100", "-m 5 -e 200 --one-sided", "d030f265a2c2"),
    ("batch/teapot-120", "batch/fish-120", "-m 7 -e 200", "e2b72f10c3f8"),
    ("batch/cat-160", "batch/kettle-160", "-m 6 -e 150 --one-sided", "777c7a0f4e7b"),
    ("batch/teapot-250", "batch/whale-250", "-m 8 -e 100", "974539c055bc"),
]

total, has_changed = 0, False
for first, second, options, expected in BATCH:
    shapes = [TOP / "shapes" / f"{name}.txt" for name in (first, second)]
    start = time.monotonic()
    output = subprocess.run([PROGRAM, *shapes, *options.split()], stdout=subprocess.PIPE).stdout
    seconds = time.monotonic() - start
    total += seconds
    is_same = hashlib.sha256(output).hexdigest().startswith(expected)
    has_changed |= not is_same
    print(f"{seconds:6.2f} s  {first} {second} {options}{'' if is_same else '  CHANGED'}")

print(f"{total:6.2f} s  in all")
sys.exit(has_changed)
