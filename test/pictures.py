#!/usr/bin/env python3
"""Reads the cuts back from the pictures that the built program draws, as a puzzle maker would, and
checks them against the rules."""
import os
import re
import subprocess
from pathlib import Path

from puzzles import TOP, in_corner, read_shape

SHAPES = TOP / "shapes"
TURNS = ["not turned", "turned a quarter clockwise", "turned halfway round",
         "turned a quarter counterclockwise"]
GUTTER = 6


def picture_size(shape):
    return 4 * max(x for x, _ in shape) + 5, 2 * max(y for _, y in shape) + 3


def read_picture(lines, shape):
    """Returns each piece's squares. There must be a line just where two pieces, or a piece and the
    outside, meet."""
    width, height = picture_size(shape)
    lines = [line.ljust(width) for line in lines[:height]]
    names = {(x, y): lines[2 * y + 1][4 * x + 1:4 * x + 4].strip()
             for x in range(width // 4) for y in range(height // 2)}
    assert {square for square, name in names.items() if name} == shape
    pieces = {}
    for x, y in shape:
        name = names[x, y]
        pieces.setdefault(name, set()).add((x, y))
        for dx, dy in (1, 0), (-1, 0), (0, 1), (0, -1):
            has_line = lines[2 * y + 1 + dy][4 * x + 2 + 2 * dx] != " "
            assert has_line == (names.get((x + dx, y + dy)) != name)
    return pieces


def is_connected(squares):
    left = set(squares)
    wave = {left.pop()}
    while wave:
        wave = left & {s for x, y in wave for s in ((x + 1, y), (x - 1, y), (x, y + 1), (x, y - 1))}
        left -= wave
    return not left


def check_cut(text, first, second, min_size, is_one_sided):
    heading, *lines = text.splitlines()
    width, height = picture_size(first)
    is_side_by_side = width + GUTTER + picture_size(second)[0] <= 100
    before = read_picture(lines, first)
    after = read_picture([line[width + GUTTER:] for line in lines] if is_side_by_side
                         else lines[height:], second)
    legend = re.findall(r"^ ?([A-Z]+) +([\d,]+) squares?, (flipped left to right)?(?:, then )?(.*)$",
                        text, re.MULTILINE)
    assert heading.endswith(f": {len(before)} pieces")
    assert sorted(before) == sorted(after) == sorted(name for name, *_ in legend)
    for name, size, flipped, turn in legend:
        piece = before[name]
        assert len(piece) == int(size.replace(",", "")) >= min_size and is_connected(piece)
        assert not (flipped and is_one_sided)
        if flipped:
            piece = {(-x, y) for x, y in piece}
        for _ in range(TURNS.index(turn or "not turned")):
            piece = {(-y, x) for x, y in piece}
        assert in_corner(piece) == in_corner(after[name])
    return len(before)


def check(first, second, effort, most_pieces, min_size=1, is_one_sided=False):
    command = [os.environ["PROGRAM"], first, second, f"--effort={effort}", f"--min-size={min_size}"]
    output = subprocess.check_output(command + ["--one-sided"] * is_one_sided, encoding="utf-8")
    *cuts, _verdict = output.split("\n\n")
    assert cuts, output
    for cut in cuts:
        count = check_cut(cut, read_shape(first), read_shape(second), min_size, is_one_sided)
        assert count <= most_pieces, output


check(SHAPES / "teapot.txt", SHAPES / "cat.txt", 20, most_pieces=6, min_size=4)
check(SHAPES / "teapot.txt", SHAPES / "cat.txt", 20, most_pieces=7, min_size=3, is_one_sided=True)

# A diamond and a square of 841 squares each, which are too large for a fixed bitboard.
Path("diamond").write_text("".join(" " * abs(y) + "#" * (41 - 2 * abs(y)) + "\n"
                                   for y in range(-20, 21)))
Path("square").write_text(("#" * 29 + "\n") * 29)
check("diamond", "square", 5, most_pieces=40)
