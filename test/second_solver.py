"""Decides whether a puzzle has a cut with a few pieces. It's written from SPEC.md, and shares no
code with the program. It has no budget, takes no notice of symmetry, and works on coordinates."""
from collections import Counter, defaultdict

from puzzles import beside

TURNS = [(1, 0, 0, 1), (0, -1, 1, 0), (-1, 0, 0, -1), (0, 1, -1, 0)]
FLIPS = [(-1, 0, 0, 1), (1, 0, 0, -1), (0, 1, 1, 0), (0, -1, -1, 0)]


def joined_to(start, squares):
    reached, waiting = {start}, [start]
    while waiting:
        for square in beside(waiting.pop()):
            if square in squares and square not in reached:
                reached.add(square)
                waiting.append(square)
    return reached


def list_regions(puzzle):
    """A region is as large a piece as some move allows. It maps each of its squares in the first
    silhouette to one in the second."""
    regions = []
    for xx, xy, yx, yy in TURNS if puzzle.is_one_sided else TURNS + FLIPS:
        by_shift = defaultdict(dict)
        for x, y in puzzle.first:
            for to in puzzle.second:
                by_shift[to[0] - xx * x - xy * y, to[1] - yx * x - yy * y][x, y] = to
        for left in by_shift.values():
            while left:
                regions.append({square: left.pop(square) for square in joined_to(min(left), left)})
    return [region for region in regions if len(region) >= puzzle.min_size]


def can_share_out(puzzle, piece_count, options):
    """An option is a piece, a square and where that piece would carry it. Can each square of both
    silhouettes be left with just one, so that the pieces are joined and large enough?"""
    while True:
        starts = Counter(start for _, start, _ in options)
        ends = Counter(end for _, _, end in options)
        if len(starts) < len(puzzle.first) or len(ends) < len(puzzle.second):
            return False
        forced = [option for option in options if starts[option[1]] == 1 or ends[option[2]] == 1]
        by_start, by_end = ({option[side]: option for option in forced} for side in (1, 2))
        kept = [option for option in options
                if by_start.get(option[1], option) == option == by_end.get(option[2], option)]
        pieces = [{start for piece, start, _ in kept if piece == at} for at in range(piece_count)]
        for piece, start in {piece: start for piece, start, _ in forced}.items():
            pieces[piece] = joined_to(start, pieces[piece])
        if min(map(len, pieces)) < puzzle.min_size:
            return False
        kept = [option for option in kept if option[1] in pieces[option[0]]]
        if kept == options:
            break
        options = kept

    square = min((start for start, count in starts.items() if count > 1), default=None)
    others = [option for option in options if option[1] != square]
    return square is None or any(can_share_out(puzzle, piece_count, others + [option])
                                 for option in options if option[1] == square)


def has_cut(puzzle, most_pieces):
    """Is there a cut with this many pieces, or fewer?"""
    regions = sorted(list_regions(puzzle), key=len, reverse=True)
    area = len(puzzle.first)
    in_first = {square: at for at, square in enumerate(puzzle.first)}
    in_second = {square: area + at for at, square in enumerate(puzzle.second)}

    # Each region has a bit for each of its squares, and each square for each of its regions.
    masks, holders = [0] * len(regions), [0] * (2 * area)
    for at, region in enumerate(regions):
        for start, end in region.items():
            for square in in_first[start], in_second[end]:
                masks[at] |= 1 << square
                holders[square] |= 1 << at

    def next_regions(gaps, spare):
        if spare > 1:
            # One of the spare pieces has to cover at least its share of the gaps.
            share = gaps.bit_count() / spare
            return [at for at, mask in enumerate(masks) if (mask & gaps).bit_count() >= share]
        covers = (1 << len(regions)) - 1
        for square in bits_of(gaps):
            if not (covers := covers & holders[square]):
                break
        return bits_of(covers)

    def can_finish(chosen, gaps, spare):
        if spare == 0:
            options = [(piece, *pair) for piece, at in enumerate(chosen)
                       for pair in regions[at].items()]
            return can_share_out(puzzle, len(chosen), options)
        return any(can_finish(chosen + [at], gaps & ~masks[at], spare - 1)
                   for at in next_regions(gaps, spare))

    return any(can_finish([], (1 << 2 * area) - 1, count) for count in range(1, most_pieces + 1))


def bits_of(number):
    while number:
        yield (at := number.bit_length() - 1)
        number ^= 1 << at
