#!/usr/bin/env python3
"""Reads the cuts back from the pictures that the built program draws, as a puzzle maker would, and
checks them against the rules. An argument gives the number of random pairs."""
import itertools
import random
import re
import sys
from pathlib import Path

from puzzles import (TOP, beside, box_size, connected_shape, drawing, in_corner, read_shape, run,
                     take_joined)

SHAPES = TOP / "shapes"
TURNS = ["not turned", "turned a quarter clockwise", "turned halfway round",
         "turned a quarter counterclockwise"]
GUTTER = 6


def picture_size(shape, inside):
    across, down = box_size(shape)
    return (inside + 1) * across + 1, 2 * down + 1


def read_picture(lines, shape, inside):
    """Returns each piece's squares. There must be a line just where two pieces, or a piece and the
    outside, meet."""
    width, height = picture_size(shape, inside)
    step = inside + 1
    lines = [line.ljust(width) for line in lines[:height]]
    names = {(x, y): lines[2 * y + 1][step * x + 1:step * x + step].strip()
             for x in range(width // step) for y in range(height // 2)}
    assert {square for square, name in names.items() if name} == shape
    pieces = {}
    for x, y in shape:
        name = names[x, y]
        pieces.setdefault(name, set()).add((x, y))
        for dx, dy in (1, 0), (-1, 0), (0, 1), (0, -1):
            has_line = lines[2 * y + 1 + dy][step * x + {-1: 0, 0: 1, 1: step}[dx]] != " "
            assert has_line == (names.get((x + dx, y + dy)) != name)
    return pieces


def is_connected(squares):
    return take_joined([min(squares)], set(squares)) == squares


def kind_of(piece, is_one_sided):
    """This is the same for two pieces just if one can be laid on the other."""
    ways = [piece] if is_one_sided else [piece, {(-x, y) for x, y in piece}]
    for at in range(3 * len(ways)):
        ways.append({(-y, x) for x, y in ways[at]})
    return min(tuple(sorted(in_corner(way))) for way in ways)


def check_cut(text, first, second, min_size, is_one_sided, page, warning):
    """Returns the kinds of its pieces."""
    heading, *lines = text.splitlines()
    legend = re.findall(r"^ ?([A-Z]+) +([\d,]+) squares?, (flipped left to right)?(?:, then )?(.*)$",
                        text, re.MULTILINE)
    longest_name = max(len(name) for name, *_ in legend)
    inside = max([longest_name] + [size for size in (2, 3) if all(
        picture_size(shape, size)[0] <= page for shape in (first, second))])
    widest = max(map(len, lines[:-len(legend)]))
    assert warning == (f"dissect: the pictures need {widest} columns\n" if widest > page else "")

    width, height = picture_size(first, inside)
    is_side_by_side = width + GUTTER + picture_size(second, inside)[0] <= page
    before = read_picture(lines, first, inside)
    after = read_picture([line[width + GUTTER:] for line in lines] if is_side_by_side
                         else lines[height:], second, inside)
    assert heading.endswith(f": {len(before)} piece{'s' * (len(before) > 1)}")
    assert sorted(before) == sorted(after) == sorted(name for name, *_ in legend)
    for name, size, flipped, turn in legend:
        piece = before[name]
        assert len(piece) == int(size.replace(",", "")) >= min_size and is_connected(piece)
        assert not (flipped and is_one_sided)
        if flipped:
            piece = {(-x, y) for x, y in piece}
        for _ in range(TURNS.index(turn or "not turned")):
            piece = {(-y, x) for x, y in piece}
        assert in_corner(piece) == in_corner(after[name])
    for a, b in itertools.combinations(before, 2):
        if any(other in before[b] for square in before[a] for other in beside(square)):
            together = [kind_of(laid[a] | laid[b], is_one_sided) for laid in (before, after)]
            assert together[0] != together[1], f"{a} and {b} could be one in\n{text}"
    return tuple(sorted(kind_of(piece, is_one_sided) for piece in before.values()))


def check(first, second, effort, most_pieces, min_size=1, is_one_sided=False, seed=0, page=None):
    exit_code, output, warning = run(first, second, effort=effort, min_size=min_size, seed=seed,
                                     one_sided=is_one_sided, width=page)
    assert exit_code == 0, warning
    *texts, verdict = output.split("\n\n")
    cuts = [check_cut(text, read_shape(first), read_shape(second), min_size, is_one_sided,
                      page or 100, warning)
            for text in texts]

    # The cuts differ, have the number of pieces that the last line gives, and come best first.
    assert 1 <= len(cuts) == len(set(cuts)) <= 3, output
    found = 1 if "same shape" in verdict else int(re.search(r"fewer than (\d+)", verdict)[1])
    assert all(len(cut) == found <= most_pieces for cut in cuts), output
    smallest = [min(map(len, cut)) for cut in cuts]
    assert smallest == sorted(smallest, reverse=True), output


def check_random_pair(seed):
    """Low effort leaves the local search's cuts rough."""
    rng = random.Random(seed)
    first, second = connected_shape(rng, rng.randint(60, 160)), set()
    while len(second) != len(first):
        second = connected_shape(rng, len(first))
    Path("first").write_text(drawing(first))
    Path("second").write_text(drawing(second))
    check("first", "second", 1, most_pieces=len(first), is_one_sided=rng.random() < 0.5, seed=seed,
          page=rng.randint(15, 150))


check(SHAPES / "teapot.txt", SHAPES / "cat.txt", 20, most_pieces=6, min_size=4)
check(SHAPES / "teapot.txt", SHAPES / "cat.txt", 20, most_pieces=7, min_size=3, is_one_sided=True)
check(SHAPES / "batch/teapot-250.txt", SHAPES / "batch/whale-250.txt", 20, most_pieces=17,
      min_size=3, seed=7)

for seed in range(int(sys.argv[1]) if sys.argv[1:] else 100):
    check_random_pair(seed)

# A diamond and a square of 841 squares each, which are too large for a fixed bitboard.
Path("diamond").write_text("".join(" " * abs(y) + "#" * (41 - 2 * abs(y)) + "\n"
                                   for y in range(-20, 21)))
Path("square").write_text(("#" * 29 + "\n") * 29)
check("diamond", "square", 5, most_pieces=40)
