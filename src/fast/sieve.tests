import random
import ../cut { Puzzle }
import ../helpers { dense_puzzle, random_puzzle }
import ./setup { fast_tables }

// Leaves gaps where a random patch doesn't reach, and compares with a scan of every pair of
// patches. Returns how many choices were dropped, and how many had to be kept.
fn check_against_scan<n>(puzzle: Puzzle, seed: Int) -> (Int, Int) {
  (grid, patches) = fast_tables<n>(puzzle)
  usable = patches.squares[..patches.at_least(puzzle.min_size)]
  var all = List<u16>(), sieve = Sieve.new(8 * grid.area), rng = random.new(seed)
  grid.all.each_square(square => all.push(u16(square)))
  order = probe_order(grid, all)
  expect order.sorted() == all
  var dropped = 0, needed = 0
  for round in 0..3 {
    var gaps = copy grid.all
    for _ in 0..=round { gaps = gaps.without(usable[rng.below(usable.size / 8)]) }
    square = gaps.nth(rng.below(gaps.count()))
    count = patches.count_holders(square, usable.size)
    kept = sieve.sift(grid, patches, order, square, usable.size, gaps, 2 * grid.area)
    for rank, id in sieve.holders[..count] {
      left = gaps.without(usable[id])
      is_kept = (kept[rank / 64] >> (rank % 64)) & 1 == 1
      is_needed = usable.any(patch => patch.has_all(left))
      expect is_kept or not is_needed
      (dropped, needed) = (dropped + Int(not is_kept), needed + Int(is_needed))
    }
  }

  (dropped, needed)
}

test "it drops many choices, but none whose gaps a patch can cover" {
  counts = [
    check_against_scan<1>(random_puzzle(1, 30, 1, false), 1),
    check_against_scan<2>(dense_puzzle(2, 40, 2, false), 2),
    check_against_scan<4>(random_puzzle(3, 36, 2, true), 3),
  ]
  expect counts.sum(count => count.0) > 100 and counts.sum(count => count.1) > 100
}
