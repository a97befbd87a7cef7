"""Checks a template that has been read against the puzzle and its pieces. Lengths are in hundredths
of a millimetre."""
from decimal import Decimal

from puzzles import box_size, rectangle, shifted, take_joined
from template_reader import Line

SPACING = 500
BETWEEN_PIECES, ROUND_LOOSE_BIT, ROUND_HOLE, OUTLINE, OPENING, RECTANGLE = range(6)


def check_page(page, first, second, names, side, play, is_nested):
    """`names` has the piece for each square of the first silhouette. Returns what the program
    should say about the page."""
    parts = [("first-tray", first, names)] if is_nested else [("pieces", first, names),
                                                              ("first-tray", first, {})]
    parts.append(("second-tray", second, {}))
    assert [group.name for group in page.groups] == [part for part, _, _ in parts]
    left, height, length, bits = SPACING, 0, 0, 0
    for group, (part, shape, pieces) in zip(page.groups, parts):
        is_tray = part != "pieces"
        rim, holes = side * is_tray, holes_of(shape)
        lines = [from_corner(line, left + rim, SPACING + rim) for line in group.lines]
        check_labels(group.labels, pieces, side, left + rim, SPACING + rim)
        check_lines(lines, shape, pieces, holes, side, play * is_tray, is_tray)
        across, down = box_size(shape)
        left += across * side + 2 * rim + SPACING
        height = max(height, down * side + 2 * rim + 2 * SPACING)
        length += sum(end - start for *_, start, end in lines)
        bits += len(holes) * is_tray

    check_nothing_is_loose([line for group in page.groups for line in group.lines])
    across, down = (in_words(size).replace(",", "") for size in (left, height))
    assert page.size == {"width": f"{across}mm", "height": f"{down}mm",
                         "viewBox": f"0 0 {across} {down}"}
    return (f"{in_words(left)} by {in_words(height)} mm, with {in_words(length)} mm to cut"
            + f" and {bits} loose bit{'s' * (bits > 1)}" * (bits > 0))


def in_words(length):
    return f"{Decimal(length) / 100:,f}"


def holes_of(shape):
    width, height = box_size(shape)
    gaps = shifted(rectangle(width + 2, height + 2), -1, -1) - shape
    take_joined([(-1, -1)], gaps)
    holes = []
    while gaps:
        holes.append(take_joined([min(gaps)], gaps))
    return holes


def from_corner(line, left, top):
    across, along = (left, top) if line.is_upright else (top, left)
    return Line(line.is_upright, line.level - across, line.start - along, line.end - along)


def check_labels(labels, names, side, left, top):
    assert sorted(label.name for label in labels) == sorted(set(names.values()))
    for label in labels:
        row, column = min((y, x) for (x, y), name in names.items() if name == label.name)
        x, y, size = label.x - left - column * side, label.y - top - row * side, label.font_size
        assert size * len(label.name) / 2 <= min(x, side - x) and side // 4 <= size <= y < side


def step_between(one, other, is_in_hole):
    """A piece has a name in capitals, and the rest of an opening is scrap."""
    if one.isupper() and other.isupper():
        return BETWEEN_PIECES
    if one.isupper() or other.isupper():
        return ROUND_HOLE if is_in_hole else OUTLINE
    if "scrap" in (one, other):
        return ROUND_LOOSE_BIT if is_in_hole else OPENING
    return RECTANGLE


def check_lines(lines, shape, names, holes, side, play, is_tray):
    """There has to be one line wherever the wood on its two sides belongs apart, and no other."""
    width, height = box_size(shape)
    in_hole = set().union(*holes)

    def wood_at(x, y):
        if is_tray and not (-side <= x < (width + 1) * side and -side <= y < (height + 1) * side):
            return "waste"
        if (x // side, y // side) in names:
            return names[x // side, y // side]
        near = {((x + dx) // side, (y + dy) // side)
                for dx in (-play, play) for dy in (-play, play)}
        return "scrap" if near & shape else "gap"

    # Nothing changes between one stop and the next.
    stops = sorted({(at + far) * side + slack for square in shape for at in square
                    for far in (0, 1) for slack in (-play, 0, play)}
                   | {-side, (width + 1) * side, (height + 1) * side}
                   | {at for line in lines for at in line[1:]})
    wanted = {}
    for level in stops:
        for at in stops:
            for is_upright, specks in ((False, [(at, level - 1), (at, level)]),
                                       (True, [(level - 1, at), (level, at)])):
                before, after = (wood_at(x, y) for x, y in specks)
                if before != after:
                    is_in_hole = any((x // side, y // side) in in_hole for x, y in specks)
                    wanted[is_upright, level, at] = step_between(before, after, is_in_hole)

    steps, starts, ends = [], set(), set()
    for is_upright, level, start, end in lines:
        # A stretch that's cut twice, or shouldn't be cut, is missing here.
        [step] = {wanted.pop((is_upright, level, at)) for at in stops if start <= at < end}
        steps.append(step)
        starts.add((step, is_upright, level, start))
        ends.add((step, is_upright, level, end))
    stages = [max(step, ROUND_HOLE) for step in steps]  # The first three steps may be mixed.
    assert not wanted and stages == sorted(stages) and not starts & ends


def check_nothing_is_loose(lines):
    """Once a line is cut, all of it still has to have the sheet on one side. This mends the lines
    from the last to the first, on tiles with a border wherever a line lies or ends."""
    stops = sorted({at for line in lines for at in line[1:]})
    rank = {stop: at for at, stop in enumerate(stops)}

    def tiles_beside(is_upright, level, start, end):
        near, far = rank[level], rank[level] + 1
        return [((near, at), (far, at)) if is_upright else ((at, near), (at, far))
                for at in range(rank[start] + 1, rank[end] + 1)]

    parted = {pair for line in lines for pair in tiles_beside(*line)}
    loose = rectangle(len(stops) + 1, len(stops) + 1)

    def is_parted(one, other):
        return (min(one, other), max(one, other)) in parted

    take_joined([(0, 0)], loose, is_parted)
    for line in reversed(lines):
        pairs = tiles_beside(*line)
        assert not any(loose.issuperset(pair) for pair in pairs), f"{line} is cut in loose wood"
        parted.difference_update(pairs)
        take_joined([tile for pair in pairs for tile in pair], loose, is_parted)
