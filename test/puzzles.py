"""Makes puzzles for the scripts, and asks the built program about them. A silhouette or a piece is
a set of (x, y)."""
import math
import os
import re
import subprocess
import tempfile
from collections import namedtuple
from pathlib import Path

TOP = Path(__file__).resolve().parent.parent
PROGRAM = os.environ.get("PROGRAM", TOP / "tmp/main")

# The fast search takes silhouettes whose longer sides add up to this.
FAST_SPAN = 90

Puzzle = namedtuple("Puzzle", "first second min_size is_one_sided")
Result = namedtuple("Result", "exit_code output errors")


def beside(square):
    x, y = square
    return [(x + 1, y), (x - 1, y), (x, y + 1), (x, y - 1)]


def take_joined(starts, places, is_parted=lambda one, other: False):
    """Floods a set of places from some starts. Takes those that it reaches out of the set, and
    returns them."""
    reached, wave = set(), set(starts)
    while wave:
        reached |= wave
        places -= wave
        wave = {other for place in wave for other in beside(place)
                if other in places and not is_parted(place, other)}
    return reached


def shifted(squares, right, down):
    return {(x + right, y + down) for x, y in squares}


def in_corner(squares):
    return shifted(squares, -min(x for x, _ in squares), -min(y for _, y in squares))


def box_size(squares):
    return tuple(max(along) - min(along) + 1 for along in zip(*squares))


def rectangle(width, height):
    return {(x, y) for x in range(width) for y in range(height)}


def read_shape(path):
    rows = Path(path).read_text().splitlines()
    return in_corner({(x, y) for y, row in enumerate(rows) for x, c in enumerate(row) if c == "#"})


def drawing(shape):
    squares, (width, height) = in_corner(shape), box_size(shape)
    return "".join("".join(".#"[(x, y) in squares] for x in range(width)) + "\n"
                   for y in range(height))


def describe(puzzle):
    return (f"--min-size={puzzle.min_size}{' --one-sided' * puzzle.is_one_sided}\n"
            f"{drawing(puzzle.first)}\n{drawing(puzzle.second)}")


def start(first, second, stdout=subprocess.PIPE, **options):
    """Starts the program on two files. `min_size=4` gives it --min-size=4, and `nest=True` gives it
    --nest. An option that's False or None is left out."""
    command = [PROGRAM, first, second]
    for name, value in options.items():
        if value is not False and value is not None:
            command.append("--" + name.replace("_", "-") + ("" if value is True else f"={value}"))
    return subprocess.Popen(command, stdout=stdout, stderr=subprocess.PIPE, encoding="utf-8")


def finish(process):
    output, errors = process.communicate()
    return Result(process.returncode, output, errors)


def run(first, second, **options):
    return finish(start(first, second, **options))


def last_line(puzzle, effort):
    with tempfile.TemporaryDirectory() as folder:
        first, second = Path(folder, "first"), Path(folder, "second")
        first.write_text(drawing(puzzle.first))
        second.write_text(drawing(puzzle.second))
        result = run(first, second, effort=effort, min_size=puzzle.min_size,
                     one_sided=puzzle.is_one_sided)
    exit_code = 0 if result.output.startswith("Cut 1") else 1
    assert result.exit_code == exit_code, result.errors + describe(puzzle)
    return result.output.splitlines()[-1]


def pieces_needed(puzzle, effort):
    """Returns how many pieces the program says that any cut needs. That's infinite if it says that
    there is no cut."""
    verdict = last_line(puzzle, effort)
    if "There is no cut" in verdict:
        return math.inf
    if "the same shape" in verdict:
        return 1
    return int(re.search(r"(?:No cut has fewer than|Any cut needs at least) (\d+)", verdict)[1])


def connected_shape(rng, area):
    """A box, a diamond, a blob or a thin, branching shape, of about this area."""
    kind = rng.choice(["box", "diamond", "blob", "blob", "branches"])
    if kind == "box":
        width = rng.randint(max(2, area // 60), math.isqrt(area))
        return rectangle(width, area // width)
    if kind == "diamond":
        nearest = sorted(shifted(rectangle(41, 41), -20, -20),
                         key=lambda s: (abs(s[0]) + abs(s[1]), s))
        return set(nearest[:area])
    squares = [(0, 0)]
    while len(squares) < area:
        is_from_tip = kind == "branches" and rng.random() < 0.95
        square = rng.choice(beside(rng.choice(squares[-3:] if is_from_tip else squares)))
        if square not in squares:
            squares.append(square)
    return set(squares)


def cut_up(rng, shape, piece_count):
    """Grows pieces from random squares until they fill the shape. Some grow much more slowly."""
    pieces = [[square] for square in rng.sample(sorted(shape), piece_count)]
    speeds = [rng.choice([1, 10, 10]) for _ in pieces]
    left = shape - {piece[0] for piece in pieces}
    while left:
        [piece] = rng.choices(pieces, speeds)
        square = rng.choice(beside(rng.choice(piece)))
        if square in left:
            left.remove(square)
            piece.append(square)
    return [set(piece) for piece in pieces]


def heap_up(rng, pieces, is_one_sided):
    """Turns each piece at random, and puts it in the snuggest of a few places beside the others."""
    heap = set()
    for piece in pieces:
        if not is_one_sided and rng.random() < 0.5:
            piece = {(-x, y) for x, y in piece}
        for _ in range(rng.randrange(4)):
            piece = {(-y, x) for x, y in piece}
        rim = {other for square in heap for other in beside(square)} - heap or {(0, 0)}
        shifts = sorted({(x - from_x, y - from_y) for x, y in rim for from_x, from_y in piece})
        places = [place for shift in shifts if not (place := shifted(piece, *shift)) & heap]
        heap |= max(rng.choices(places, k=rng.choice([1, 50])), key=lambda place: len(place & rim))
    return in_corner(heap)


def spread_out(rng, parts, height):
    """Puts the parts one below another, with gaps that bring them up to this height."""
    slack = max(0, height - sum(box_size(part)[1] for part in parts))
    drops = [0, *sorted(rng.randint(0, slack) for _ in parts[2:]), slack]
    shape, top = set(), 0
    for part, drop in zip(parts, drops):
        shape |= shifted(part, 0, top + drop)
        top += box_size(part)[1]
    return shape


def planted(rng, area, piece_count):
    """Returns a puzzle that's known to have a cut with this many pieces. Often that cut only just
    meets the minimum size, and often one silhouette is in parts that are far apart. Now and then
    they're too far apart for the fast search."""
    is_one_sided = rng.random() < 0.5
    whole = connected_shape(rng, area)
    pieces = cut_up(rng, whole, piece_count)
    part_count = rng.choice([1, rng.randint(1, piece_count), piece_count])
    parts = [heap_up(rng, pieces[at::part_count], is_one_sided) for at in range(part_count)]
    span = rng.choice([FAST_SPAN, rng.randint(FAST_SPAN - 20, FAST_SPAN + 10)])
    other = spread_out(rng, parts, span - max(box_size(whole)))
    min_size = rng.choice([1, min(map(len, pieces))])
    return Puzzle(*rng.sample([whole, other], 2), min_size, is_one_sided)
