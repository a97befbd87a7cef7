#!/usr/bin/env python3
"""Times a puzzle maker's batch of a dozen pairs, and checks that each prints just what the plain
search printed for it. It runs $PROGRAM, or else tmp/main."""
import hashlib
import os
import subprocess
import sys
import time
from pathlib import Path

TOP = Path(__file__).resolve().parent.parent
PROGRAM = os.environ.get("PROGRAM", TOP / "tmp/main")

# The two silhouettes, the options, and how the SHA-256 of the output begins.
BATCH = [
    ("batch/duck-40", "batch/mug-40", "-m 4 -e 200 --one-sided", "0f57d4310d08"),
    ("teapot", "cat", "-m 4 -e 400", "6a1503d02b54"),
    ("batch/fish-64", "batch/house-64", "-m 5 -e 300 --one-sided", "d98e3bcafbd3"),
    ("batch/rabbit-68", "batch/kettle-68", "-m 6 -e 200", "9db22195d2a2"),
    ("batch/dog-72", "batch/teapot-72", "-m 4 -e 300 --one-sided", "ef6753980060"),
    ("batch/whale-80", "batch/cat-80", "-m 5 -e 300", "6f84fe7a8da9"),
    ("batch/mug-85", "batch/rabbit-85", "-m 8 -e 200 --one-sided", "481e46d4520b"),
    ("batch/kettle-90", "batch/duck-90", "-m 6 -e 250", "608985891cbf"),
    ("batch/house-100", "batch/dog-100", "-m 5 -e 200 --one-sided", "8b456541b522"),
    ("batch/teapot-120", "batch/fish-120", "-m 7 -e 200", "7cc0e07b291a"),
    ("batch/cat-160", "batch/kettle-160", "-m 6 -e 150 --one-sided", "c8d5bf0c9062"),
    ("batch/teapot-250", "batch/whale-250", "-m 8 -e 100", "974539c055bc"),
]

total, has_changed = 0, False
for first, second, options, expected in BATCH:
    shapes = [TOP / "shapes" / f"{name}.txt" for name in (first, second)]
    start = time.monotonic()
    output = subprocess.run([PROGRAM, *shapes, *options.split()], stdout=subprocess.PIPE).stdout
    seconds = time.monotonic() - start
    total += seconds
    is_same = hashlib.sha256(output).hexdigest().startswith(expected)
    has_changed |= not is_same
    print(f"{seconds:6.2f} s  {first} {second} {options}{'' if is_same else '  CHANGED'}")

print(f"{total:6.2f} s  in all")
sys.exit(has_changed)
