import random
import ../bitboard { Bitboard }
import ../cut { Puzzle }
import ../draft
import ../helpers { dense_puzzle, long_puzzle, random_puzzle }
import ./setup { fast_number, fast_tables, plain_overlays }

type Area = Int where 1 <= it <= 40
type SmallSize = Int where 1 <= it <= 5

// Fills a plain draft piece by piece, and looks for each piece here too.
fn check_against_plain<n>(puzzle: Puzzle, seed: Int) {
  (grid, patches) = fast_tables<n>(puzzle)
  overlays = plain_overlays(puzzle)
  fitter = Fitter.new(grid, patches)
  var plain = draft.empty_draft(overlays), candidates = Candidates.new<n>(), rng = random.new(seed)
  for _ in 0..12 {
    square = rng.choice(plain.bare.list()) else return
    var bare = Board.empty<n>()
    plain.bare.each_square(at => bare.add(fast_number(grid, at)))
    number = fast_number(grid, square)
    side = grid.side(number)
    room = grid.flood(side, grid.only(number).half(side), bare.half(side))
    if room.count() < puzzle.min_size { continue }

    var own_rng = copy rng, spent = Budget.new(0), expected = Budget.new(0)
    fit = fitter.best_fit(
      grid,
      patches,
      bare,
      room,
      number,
      puzzle.min_size,
      edit candidates,
      edit own_rng,
      edit spent,
    )
    is_filled = plain.fill(overlays, square, puzzle.min_size, edit rng, edit expected)
    expect spent == expected and own_rng.next() == rng.next()
    expect fit.map(found => (found.patch, 2 * found.squares.count()))
      == if is_filled {
        plain.parts.last().map(part => (part.patch, part.squares.count()))
      } else {
        none
      }
  }
}

test "it finds the piece that a plain fill does, for the same budget and random numbers" (
  seed: Int,
  area: Area,
  min_size: SmallSize,
  is_one_sided: Bool,
) {
  check_against_plain<1>(random_puzzle(seed, area, min_size, is_one_sided), seed)
  check_against_plain<4>(dense_puzzle(seed, area, min_size, is_one_sided), seed)
  check_against_plain<2>(long_puzzle(seed, area, min_size, is_one_sided), seed)
}

test "so it does when every square is a candidate, and many share a place on the ring" {
  check_against_plain<1>(random_puzzle(1, 64, 2, false), 1)
  check_against_plain<2>(random_puzzle(2, 128, 3, each(false, true)), 2)
}
