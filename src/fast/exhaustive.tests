import ../cut { Puzzle }
import ../exhaustive as plain
import ../helpers { dense_puzzle, long_puzzle, puzzle_of, random_puzzle }
import ./setup { fast_tables, plain_overlays }

type Area = Int where 1 <= it <= 24
type SmallSize = Int where 1 <= it <= 5
type SmallBudget = Int where 0 <= it <= 30_000

// The podium is kept from one number of pieces to the next, as it is in a real search.
fn check_against_plain<n>(puzzle: Puzzle, limit: Int) {
  (grid, patches) = fast_tables<n>(puzzle)
  overlays = plain_overlays(puzzle)
  (fast_sweeper, plain_sweeper) = (sweeper_for(grid, patches), plain.sweeper_for(overlays))
  var found = podium.empty_podium<PlainBoard>(2), wanted = podium.empty_podium<PlainBoard>(2)
  for piece_count in 1..=5 {
    var spent = Budget.new(limit), expected = Budget.new(limit)
    expect fast_sweeper.sweep(grid, patches, piece_count, edit found, edit spent)
      == plain_sweeper.sweep(overlays, piece_count, edit wanted, edit expected)
    expect spent == expected and found == wanted
  }
}

test "a sweep finds what a plain one does, and stops at the very same point" (
  seed: Int,
  area: Area,
  min_size: SmallSize,
  is_one_sided: Bool,
  limit: SmallBudget,
) {
  check_against_plain<1>(random_puzzle(seed, area, min_size, is_one_sided), limit)
  check_against_plain<2>(dense_puzzle(seed, area, min_size, is_one_sided), limit)
  check_against_plain<1>(long_puzzle(seed, area, min_size, is_one_sided), limit)
}

test "so it does when the silhouettes are the same, and there are no gaps to follow" {
  seed = each(0..6)
  puzzle = random_puzzle(seed, 8 + 3 * seed, 1 + seed % 3, seed % 2 == 0)
  check_against_plain<4>(Puzzle { ..puzzle, second: puzzle.first }, 20_000)
}

test "so it does on symmetric silhouettes" {
  drawings = ["###/#.#/###", "####/####", ".#../.###/###./..#."]
  check_against_plain<1>(puzzle_of(each(drawings), each(drawings), 1, each(false, true)), 20_000)
}
