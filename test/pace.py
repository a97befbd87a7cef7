#!/usr/bin/env python3
"""Checks that --effort limits the time, even where cuts are so easy to find that the search keeps
coming upon the same one. Each run is compared with the teapot and the cat, in processor time on one
core, so that the machine's speed and load don't matter."""
import os
import resource

from puzzles import TOP, Puzzle, describe, last_line, read_shape, rectangle

EFFORT = 20
MOST_TIMES_AS_LONG = 5


def seconds_for(puzzle):
    before = resource.getrusage(resource.RUSAGE_CHILDREN).ru_utime
    last_line(puzzle, EFFORT)
    return resource.getrusage(resource.RUSAGE_CHILDREN).ru_utime - before


os.environ["STET_CORES"] = "1"
teapot, cat = (read_shape(TOP / "shapes" / name) for name in ("teapot.txt", "cat.txt"))
usual = seconds_for(Puzzle(teapot, cat, 1, False))

dots_to_bar = Puzzle({(2 * x, 0) for x in range(12)}, rectangle(12, 1), 1, False)
ratio = seconds_for(dots_to_bar) / usual
assert ratio <= MOST_TIMES_AS_LONG, f"it took {ratio:.0f} times as long: {describe(dots_to_bar)}"
