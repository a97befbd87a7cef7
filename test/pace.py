#!/usr/bin/env python3
"""Checks that --effort limits the time, even where cuts are so easy to find that the search keeps
coming upon the same one. Each run is compared with the teapot and the cat, in processor time on one
core, so that the machine's speed and load don't matter."""
import os
import random
import resource

from puzzles import TOP, Puzzle, describe, last_line, read_shape, rectangle, shifted

EFFORT = 20
MOST_TIMES_AS_LONG = 5


def seconds_for(puzzle):
    before = resource.getrusage(resource.RUSAGE_CHILDREN).ru_utime
    last_line(puzzle, EFFORT)
    return resource.getrusage(resource.RUSAGE_CHILDREN).ru_utime - before


def tiles_to_box(seed):
    """Many copies of a small tile, set apart, and a box that they fill in a great many ways."""
    rng = random.Random(seed)
    width, height = rng.choice([(1, 1), (2, 1), (3, 1), (2, 2)])
    across, down = rng.randint(3, 8), rng.randint(2, 5)
    per_row = rng.randint(3, 10)
    tiles = set()
    for at in range(across * down):
        row, column = divmod(at, per_row)
        tiles |= shifted(rectangle(width, height), column * (width + 1), row * (height + 1))
    shapes = rng.sample([tiles, rectangle(across * width, down * height)], 2)
    return Puzzle(*shapes, rng.choice([1, width * height]), rng.random() < 0.5)


os.environ["STET_CORES"] = "1"
teapot, cat = (read_shape(TOP / "shapes" / name) for name in ("teapot.txt", "cat.txt"))
usual = seconds_for(Puzzle(teapot, cat, 1, False))

dots_to_bar = Puzzle({(2 * x, 0) for x in range(12)}, rectangle(12, 1), 1, False)
puzzles = [dots_to_bar, *map(tiles_to_box, range(16))]
ratios = [round(seconds_for(puzzle) / usual, 1) for puzzle in puzzles]
slowest = puzzles[ratios.index(max(ratios))]
assert max(ratios) <= MOST_TIMES_AS_LONG, f"they took {ratios} times as long: {describe(slowest)}"
print(f"{len(puzzles)} puzzles took at most {max(ratios)} times as long as usual")
