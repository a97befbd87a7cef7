#!/usr/bin/env python3
"""Checks the templates that the built program writes against the pictures that it drew. Lengths are
in hundredths of a millimetre. An argument gives the number of random pairs."""
import random
import sys
from pathlib import Path

from puzzles import TOP, drawing, in_corner, read_shape, rectangle, run, shifted
from template_checker import check_page, in_words
from template_reader import read_page


def check(first, second, pick=1, side=1000, play=20, is_nested=False, **options):
    """Returns the line about the template, or None if the cut that was picked wasn't drawn."""
    Path("first").write_text(drawing(first))
    Path("second").write_text(drawing(second))
    Path("t.svg").write_text("old")
    exit_code, output, errors = run("first", "second", width=10000, template="t.svg", pick=pick,
                                    square=in_words(side), play=in_words(play), nest=is_nested,
                                    **options)
    drawn, last_lines = output.rsplit("\n\n", 1)
    cuts = drawn.split("\n\nCut ")
    if len(cuts) < pick:
        assert (exit_code, errors) == (3, f"dissect: there is no Cut {pick}\n")
        assert last_lines.startswith("Tried") and Path("t.svg").read_text() == "old"
        return None
    assert (exit_code, errors) == (0, "")
    picture = cuts[pick - 1].splitlines()[1:]
    names = {(x, y): picture[2 * y + 1][4 * x + 1:4 * x + 4].strip() for x, y in first}

    summary = check_page(read_page("t.svg"), first, second, names, side, play, is_nested)
    wrote, _ = last_lines.splitlines()
    assert wrote == f"Wrote Cut {pick} to t.svg: {summary}."
    return wrote


def check_both_ways(*arguments, **options):
    return [check(*arguments, **options, is_nested=is_nested) for is_nested in (False, True)]


def check_random_pair(seed):
    """Squares are knocked out of a box, which leaves holes, islands and corners that touch."""
    rng = random.Random(seed)
    box = sorted(rectangle(rng.randint(1, 8), rng.randint(2, 8)))
    area = rng.randint(len(box) // 3 + 1, len(box))
    first, second = (in_corner(rng.sample(box, area)) for _ in range(2))
    side = rng.choice([200, 10000, rng.randint(200, 10000)])
    most_play = (side - 1) // 2
    check_both_ways(first, second, effort=1, pick=rng.choice([1, 1, 2, 3]), side=side,
                    play=rng.choice([0, 1, most_play, rng.randint(0, most_play)]))


teapot, cat = (read_shape(TOP / "shapes" / name) for name in ("teapot.txt", "cat.txt"))
assert (check(teapot, cat, effort=5, min_size=4)
        == "Wrote Cut 1 to t.svg: 420 by 130 mm, with 2,891.6 mm to cut and 1 loose bit.")
assert Path("t.svg").read_text().count("<line") == 114
assert (check(teapot, cat, effort=5, min_size=4, is_nested=True)
        == "Wrote Cut 1 to t.svg: 285 by 130 mm, with 2,891.6 mm to cut and 1 loose bit.")
assert Path("t.svg").read_text().count("<line") == 114

for seed in range(int(sys.argv[1]) if sys.argv[1:] else 100):
    check_random_pair(seed)

# The most squares, the largest box, and names of two letters.
assert all(check_both_ways(rectangle(40, 25), rectangle(50, 20), effort=1, side=10000,
                           play=4999))
assert all(check_both_ways({(0, 0), (999, 999)}, {(0, 0), (1, 0)}, effort=1, side=10000,
                           play=4999))
assert all(check_both_ways({(x, y) for x, y in rectangle(9, 9) if (x + y) % 2}, rectangle(8, 5),
                           effort=1, side=200))

# An island in a hole, a piece that lies wholly inside another, and one that has a hole there.
moat = rectangle(5, 5) - shifted(rectangle(3, 3), 1, 1) | {(2, 2)}
frame_and_dot = rectangle(3, 3) - {(1, 1)} | {(4, 0)}
pierced = rectangle(6, 5) - {(1, 2), (3, 2)}
ring = rectangle(3, 3) - {(1, 1)}
frame_and_ring = pierced - shifted(ring, 2, 1) | shifted(ring, 7, 0)
for play in 0, 20:
    assert all(check_both_ways(pierced, frame_and_ring, play=play))
    assert all(check_both_ways(moat, rectangle(6, 3) - {(5, 2)}, play=play))
    assert all(check_both_ways(moat, moat, play=play))
    assert all(check_both_ways(rectangle(3, 3), frame_and_dot, play=play))
