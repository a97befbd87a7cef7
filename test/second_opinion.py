#!/usr/bin/env python3
"""Has a second solver confirm what the built program rules out, up to three pieces, on puzzles of
40 to 250 squares whose answers aren't known in advance. An argument gives the number of rounds."""
import math
import random
import sys
from collections import Counter
from concurrent.futures import ProcessPoolExecutor

from puzzles import TOP, Puzzle, beside, describe, pieces_needed, planted, read_shape, rectangle
from second_solver import has_cut

# The second solver is too slow for more pieces than this.
MOST_PIECES = 3
EFFORT = 40


def confirm(puzzle):
    needed = pieces_needed(puzzle, EFFORT)
    ruled_out = min(needed - 1, len(puzzle.first) // puzzle.min_size, MOST_PIECES)
    assert not has_cut(puzzle, ruled_out), f"it doesn't take {needed} pieces: {describe(puzzle)}"
    return needed


def drawn(first, second, min_size, is_one_sided):
    shapes = [read_shape(TOP / "shapes" / f"{name}.txt") for name in (first, second)]
    return Puzzle(*shapes, min_size, is_one_sided)


def any_min_size(rng, area):
    """The larger sizes leave room for just three pieces or two, so that there's often no cut."""
    return rng.choice([1, 4, area // 4 + 1, area // 3 + 1])


def two_boxes(rng):
    """The program uses symmetry to skip moves. So each box loses two corners, which leaves it with
    just a mirror or just a half turn, or else neither loses any."""
    widths = []
    while len(widths) < 2:
        area = rng.randint(42, 130)
        widths = [width for width in range(2, math.isqrt(area) + 1) if area % width == 0]
    lost, boxes = rng.choice([0, 2]), []
    for width in rng.sample(widths, 2):
        corners = [(x, y) for x in (0, width - 1) for y in (0, area // width - 1)]
        boxes.append(rectangle(width, area // width) - set(rng.sample(corners, lost)))
    return Puzzle(*boxes, any_min_size(rng, area), rng.random() < 0.5)


def near_miss(rng):
    """Plants a cut, and then spoils it by moving a square."""
    puzzle = planted(rng, rng.randint(40, 100), rng.randint(2, 3))
    rim = {other for square in puzzle.first for other in beside(square)} - puzzle.first
    first = puzzle.first ^ {rng.choice(sorted(puzzle.first)), rng.choice(sorted(rim))}
    return puzzle._replace(first=first, min_size=any_min_size(rng, len(first)))


def finds_planted_cut(seed):
    piece_count = 1 + seed % MOST_PIECES
    return has_cut(planted(random.Random(seed), 50, piece_count), piece_count)


if __name__ == "__main__":
    rounds = range(int(sys.argv[1]) if sys.argv[1:] else 16)
    puzzles = [
        drawn("batch/teapot-250", "batch/whale-250", 63, False),
        drawn("batch/cat-160", "batch/kettle-160", 6, True),
        drawn("batch/kettle-90", "batch/duck-90", 1, False),
        drawn("teapot", "cat", 1, False),
        Puzzle(rectangle(3, 63), rectangle(7, 27), 1, False),
        *(make(random.Random(seed)) for seed in rounds for make in (two_boxes, near_miss)),
    ]
    with ProcessPoolExecutor() as pool:
        assert all(pool.map(finds_planted_cut, rounds)), "the second solver missed a cut"
        verdicts = Counter(pool.map(confirm, puzzles))

    assert all(verdicts[needed] for needed in (2, 3, 4, math.inf)), verdicts
    print(f"{len(puzzles)} puzzles, by the pieces that they need: {sorted(verdicts.items())}")
