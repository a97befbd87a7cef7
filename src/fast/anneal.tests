import ../cut { Puzzle }
import ../helpers { dense_puzzle, long_puzzle, random_puzzle }
import ./setup { fast_tables, plain_overlays }

type Area = Int where 1 <= it <= 30
type SmallSize = Int where 1 <= it <= 5
type SmallBudget = Int where 0 <= it <= 30_000

fn check_against_plain<n>(puzzle: Puzzle, seed: Int, limit: Int) {
  (grid, patches) = fast_tables<n>(puzzle)
  var found = podium.empty_podium<PlainBoard>(2), spent = Budget.new(limit)
  var wanted = podium.empty_podium<PlainBoard>(2), expected = Budget.new(limit)
  improve(grid, patches, 1, seed, edit found, edit spent)
  plain.improve(plain_overlays(puzzle), 1, seed, edit wanted, edit expected)
  expect found == wanted and spent == expected
}

test "it finds the cuts that the plain search does, and stops at the very same point" (
  seed: Int,
  area: Area,
  min_size: SmallSize,
  is_one_sided: Bool,
  limit: SmallBudget,
) {
  // The local search only runs if there's room for a piece.
  size = min(min_size, area)
  check_against_plain<1>(random_puzzle(seed, area, size, is_one_sided), seed, limit)
  check_against_plain<2>(dense_puzzle(seed, area, size, is_one_sided), seed, limit)
  check_against_plain<1>(long_puzzle(seed, area, size, is_one_sided), seed, limit)
}

test "so it does over enough steps for the costs to decay" {
  check_against_plain<1>(random_puzzle(3, 24, 3, each(false, true)), 0, 300_000)
}

test "so it does when a round takes several turns" {
  set_time_limit(120s)
  check_against_plain<1>(random_puzzle(4, 30, 3, false), 0, 128 * min_turn * 3 / 2)
}
