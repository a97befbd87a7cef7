#!/usr/bin/env python3
"""Reads the templates that the built program writes, as a laser cutter would, and checks them
against the pictures that it drew. Lengths are in hundredths of a millimetre. An argument gives the
number of random pairs."""
import os
import random
import sys
from decimal import Decimal
from pathlib import Path
from xml.etree import ElementTree

from puzzles import (TOP, box_size, drawing, finish, in_corner, read_shape, rectangle, run, shifted,
                     start, take_joined)

SVG = "{http://www.w3.org/2000/svg}"
SPACING = 500
BETWEEN_PIECES, ROUND_LOOSE_BIT, ROUND_HOLE, OUTLINE, OPENING, RECTANGLE = range(6)


def hundredths(text):
    length = Decimal(text) * 100
    assert length == int(length)
    return int(length)


def in_words(length):
    return f"{Decimal(length) / 100:,f}"


def holes_of(shape):
    width, height = box_size(shape)
    gaps = shifted(rectangle(width + 2, height + 2), -1, -1) - shape
    take_joined([(-1, -1)], gaps)
    holes = []
    while gaps:
        holes.append(take_joined([min(gaps)], gaps))
    return holes


def read_lines(group, left, top):
    """Returns each line as whether it's upright, its level and its two ends, from this corner."""
    lines = []
    for line in group.iter(SVG + "line"):
        assert (line.get("stroke"), line.get("fill")) == ("#ff0000", "none")
        assert 0 < hundredths(line.get("stroke-width")) <= 2
        x1, x2 = sorted(hundredths(line.get(end)) - left for end in ("x1", "x2"))
        y1, y2 = sorted(hundredths(line.get(end)) - top for end in ("y1", "y2"))
        assert (x1 == x2) != (y1 == y2)
        lines.append((True, x1, y1, y2) if x1 == x2 else (False, y1, x1, x2))
    return lines


def step_between(one, other, is_in_hole):
    """A piece has a name in capitals, and the rest of an opening is scrap."""
    if one.isupper() and other.isupper():
        return BETWEEN_PIECES
    if one.isupper() or other.isupper():
        return ROUND_HOLE if is_in_hole else OUTLINE
    if "scrap" in (one, other):
        return ROUND_LOOSE_BIT if is_in_hole else OPENING
    return RECTANGLE


def check_lines(lines, shape, names, holes, side, play, is_tray):
    """There has to be one line wherever the wood on its two sides belongs apart, and no other."""
    width, height = box_size(shape)
    in_hole = set().union(*holes)

    def wood_at(x, y):
        if is_tray and not (-side <= x < (width + 1) * side and -side <= y < (height + 1) * side):
            return "waste"
        if (x // side, y // side) in names:
            return names[x // side, y // side]
        near = {((x + dx) // side, (y + dy) // side)
                for dx in (-play, play) for dy in (-play, play)}
        return "scrap" if near & shape else "gap"

    # Nothing changes between one stop and the next.
    stops = sorted({(at + far) * side + slack for square in shape for at in square
                    for far in (0, 1) for slack in (-play, 0, play)}
                   | {-side, (width + 1) * side, (height + 1) * side}
                   | {at for line in lines for at in line[1:]})
    wanted = {}
    for level in stops:
        for at in stops:
            for is_upright, specks in ((False, [(at, level - 1), (at, level)]),
                                       (True, [(level - 1, at), (level, at)])):
                before, after = (wood_at(x, y) for x, y in specks)
                if before != after:
                    is_in_hole = any((x // side, y // side) in in_hole for x, y in specks)
                    wanted[is_upright, level, at] = step_between(before, after, is_in_hole)

    steps, starts, ends = [], set(), set()
    for is_upright, level, start, end in lines:
        # A stretch that's cut twice, or shouldn't be cut, is missing here.
        [step] = {wanted.pop((is_upright, level, at)) for at in stops if start <= at < end}
        steps.append(step)
        starts.add((step, is_upright, level, start))
        ends.add((step, is_upright, level, end))
    stages = [max(step, ROUND_HOLE) for step in steps]  # The first three steps may be mixed.
    assert not wanted and stages == sorted(stages) and not starts & ends


def check_nothing_is_loose(lines):
    """Once a line is cut, all of it still has to have the sheet on one side. This mends the lines
    from the last to the first, on tiles with a border wherever a line lies or ends."""
    stops = sorted({at for line in lines for at in line[1:]})
    rank = {stop: at for at, stop in enumerate(stops)}

    def tiles_beside(is_upright, level, start, end):
        near, far = rank[level], rank[level] + 1
        return [((near, at), (far, at)) if is_upright else ((at, near), (at, far))
                for at in range(rank[start] + 1, rank[end] + 1)]

    parted = {pair for line in lines for pair in tiles_beside(*line)}
    loose = rectangle(len(stops) + 1, len(stops) + 1)

    def is_parted(one, other):
        return (min(one, other), max(one, other)) in parted

    take_joined([(0, 0)], loose, is_parted)
    for line in reversed(lines):
        pairs = tiles_beside(*line)
        assert not any(loose.issuperset(pair) for pair in pairs), f"{line} is cut in loose wood"
        parted.difference_update(pairs)
        take_joined([tile for pair in pairs for tile in pair], loose, is_parted)


def check_names(group, names, side, left, top):
    texts = group.findall(SVG + "text")
    assert list(group)[:len(texts)] == texts
    assert sorted(text.text for text in texts) == sorted(set(names.values()))
    for text in texts:
        assert (text.get("fill"), text.get("text-anchor")) == ("#0000ff", "middle")
        row, column = min((y, x) for (x, y), name in names.items() if name == text.text)
        x = hundredths(text.get("x")) - left - column * side
        y = hundredths(text.get("y")) - top - row * side
        size = hundredths(text.get("font-size"))
        assert size * len(text.text) / 2 <= min(x, side - x) and side // 4 <= size <= y < side


def check(first, second, pick=1, side=1000, play=20, is_nested=False, **options):
    """Returns the line about the template, or None if the cut that was picked wasn't drawn."""
    Path("first").write_text(drawing(first))
    Path("second").write_text(drawing(second))
    Path("t.svg").write_text("old")
    exit_code, output, errors = run("first", "second", width=10000, template="t.svg", pick=pick,
                                    square=in_words(side), play=in_words(play), nest=is_nested,
                                    **options)
    drawn, last_lines = output.rsplit("\n\n", 1)
    cuts = drawn.split("\n\nCut ")
    if len(cuts) < pick:
        assert (exit_code, errors) == (3, f"dissect: there is no Cut {pick}\n")
        assert last_lines.startswith("Tried") and Path("t.svg").read_text() == "old"
        return None
    assert (exit_code, errors) == (0, "")
    picture = cuts[pick - 1].splitlines()[1:]
    names = {(x, y): picture[2 * y + 1][4 * x + 1:4 * x + 4].strip() for x, y in first}

    page = ElementTree.parse("t.svg").getroot()
    parts = [("first-tray", first, names)] if is_nested else [("pieces", first, names),
                                                              ("first-tray", first, {})]
    parts.append(("second-tray", second, {}))
    assert [group.get("id") for group in page] == [part for part, _, _ in parts]
    left, height, length, bits = SPACING, 0, 0, 0
    for group, (part, shape, pieces) in zip(page, parts):
        is_tray = part != "pieces"
        rim, holes = side * is_tray, holes_of(shape)
        lines = read_lines(group, left + rim, SPACING + rim)
        assert len(group) == len(lines) + len(set(pieces.values()))
        check_names(group, pieces, side, left + rim, SPACING + rim)
        check_lines(lines, shape, pieces, holes, side, play * is_tray, is_tray)
        across, down = box_size(shape)
        left += across * side + 2 * rim + SPACING
        height = max(height, down * side + 2 * rim + 2 * SPACING)
        length += sum(end - start for *_, start, end in lines)
        bits += len(holes) * is_tray

    check_nothing_is_loose(read_lines(page, 0, 0))
    across, down = (in_words(size).replace(",", "") for size in (left, height))
    assert page.attrib == {"width": f"{across}mm", "height": f"{down}mm",
                           "viewBox": f"0 0 {across} {down}"}
    wrote, _ = last_lines.splitlines()
    assert wrote == (f"Wrote Cut {pick} to t.svg: {in_words(left)} by {in_words(height)} mm, with "
                     f"{in_words(length)} mm to cut"
                     + f" and {bits} loose bit{'s' * (bits > 1)}" * (bits > 0) + ".")
    return wrote


def check_both_ways(*arguments, **options):
    return [check(*arguments, **options, is_nested=is_nested) for is_nested in (False, True)]


def check_random_pair(seed):
    """Squares are knocked out of a box, which leaves holes, islands and corners that touch."""
    rng = random.Random(seed)
    box = sorted(rectangle(rng.randint(1, 8), rng.randint(2, 8)))
    area = rng.randint(len(box) // 3 + 1, len(box))
    first, second = (in_corner(rng.sample(box, area)) for _ in range(2))
    side = rng.choice([200, 10000, rng.randint(200, 10000)])
    most_play = (side - 1) // 2
    check_both_ways(first, second, effort=1, pick=rng.choice([1, 1, 2, 3]), side=side,
                    play=rng.choice([0, 1, most_play, rng.randint(0, most_play)]))


teapot, cat = (read_shape(TOP / "shapes" / name) for name in ("teapot.txt", "cat.txt"))
assert (check(teapot, cat, effort=5, min_size=4)
        == "Wrote Cut 1 to t.svg: 420 by 130 mm, with 2,891.6 mm to cut and 1 loose bit.")
assert Path("t.svg").read_text().count("<line") == 114
assert (check(teapot, cat, effort=5, min_size=4, is_nested=True)
        == "Wrote Cut 1 to t.svg: 285 by 130 mm, with 2,891.6 mm to cut and 1 loose bit.")
assert Path("t.svg").read_text().count("<line") == 114

for seed in range(int(sys.argv[1]) if sys.argv[1:] else 100):
    check_random_pair(seed)

# The most squares, the largest box, and names of two letters.
assert all(check_both_ways(rectangle(40, 25), rectangle(50, 20), effort=1, side=10000,
                           play=4999))
assert all(check_both_ways({(0, 0), (999, 999)}, {(0, 0), (1, 0)}, effort=1, side=10000,
                           play=4999))
assert all(check_both_ways({(x, y) for x, y in rectangle(9, 9) if (x + y) % 2}, rectangle(8, 5),
                           effort=1, side=200))

# An island in a hole, a piece that lies wholly inside another, and one that has a hole there.
moat = rectangle(5, 5) - shifted(rectangle(3, 3), 1, 1) | {(2, 2)}
frame_and_dot = rectangle(3, 3) - {(1, 1)} | {(4, 0)}
pierced = rectangle(6, 5) - {(1, 2), (3, 2)}
ring = rectangle(3, 3) - {(1, 1)}
frame_and_ring = pierced - shifted(ring, 2, 1) | shifted(ring, 7, 0)
for play in 0, 20:
    assert all(check_both_ways(pierced, frame_and_ring, play=play))
    assert all(check_both_ways(moat, rectangle(6, 3) - {(5, 2)}, play=play))
    assert all(check_both_ways(moat, moat, play=play))
    assert all(check_both_ways(rectangle(3, 3), frame_and_dot, play=play))

# A drawing may come from a pipe. If the template's name has come to lead to the other drawing by the
# time that the search is over, that drawing is kept.
os.mkfifo("pipe")
for file, code, error in (("free.svg", 0, ""),
                          ("late.svg", 3, "dissect: the template would replace the drawing first\n")):
    kept = Path("first").read_text()
    process = start("first", "pipe", template=file)
    with open("pipe", "w") as pipe:
        if error:
            Path(file).symlink_to("first")
        pipe.write(kept)
    exit_code, output, errors = finish(process)
    assert Path("first").read_text() == kept and output.startswith("Cut 1")
    assert (exit_code, errors, "Wrote" in output) == (code, error, not error)

# A template isn't lost with the output, and nor is the reason that there's none.
if Path("/dev/full").exists():
    for file, reason in ("kept.svg", ""), ("missing/t.svg", "missing/t.svg: no such file"):
        with open("/dev/full", "w") as full:
            exit_code, _, errors = run("first", "first", stdout=full, template=file)
        assert exit_code == 3 and "the output is incomplete" in errors
        assert reason in errors and Path(file).exists() == (not reason)

    with open("/dev/full", "w") as full:
        exit_code, _, errors = run("first", "first", stdout=full, min_size=99, template="t.svg")
    assert exit_code == 3 and "the output is incomplete" in errors
    assert errors.startswith("dissect: no cut was found, so t.svg wasn't written\n")
