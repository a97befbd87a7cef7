#!/usr/bin/env python3
"""Makes puzzles of 15 to 300 squares by cutting up a silhouette and rearranging the pieces, and
checks that the built program never rules that cut out. An argument gives the number of rounds."""
import random
import sys
from concurrent.futures import ProcessPoolExecutor

from puzzles import describe, pieces_needed, planted

# The number of pieces, the least and the greatest area, and an effort with which the exhaustive
# search usually gets through that many pieces. Otherwise it wouldn't show if it had missed the cut.
KINDS = [(1, 40, 300, 1), (2, 40, 128, 4), (2, 129, 300, 4), (3, 40, 64, 10), (3, 65, 128, 20),
         (3, 129, 255, 40), (4, 15, 39, 60), (4, 40, 64, 200), (5, 15, 20, 100)]


def is_the_bound_exact(seed):
    rng = random.Random(seed)
    piece_count, least, greatest, effort = KINDS[seed % len(KINDS)]
    puzzle = planted(rng, rng.randint(least, greatest), piece_count)
    needed = pieces_needed(puzzle, effort)
    assert needed <= piece_count, f"{piece_count} pieces will do, not {needed}: {describe(puzzle)}"
    return needed == piece_count


if __name__ == "__main__":
    seeds = range(len(KINDS) * (int(sys.argv[1]) if sys.argv[1:] else 40))
    with ProcessPoolExecutor() as pool:
        exact = sum(pool.map(is_the_bound_exact, seeds))

    # A program that never ruled anything out would get this far. But a few puzzles have a better
    # cut than the planted one.
    assert exact >= 0.75 * len(seeds), f"only {exact} of {len(seeds)} bounds were exact"
    print(f"{len(seeds)} puzzles, and {exact} bounds were exact")
