import ../cut { Puzzle }
import ../helpers { dense_puzzle, long_puzzle, puzzle_of, random_puzzle }
import ./setup { fast_number, fast_tables, plain_overlays }

type Area = Int where 1 <= it <= 24
type SmallSize = Int where 1 <= it <= 5

fn check_against_plain<n>(puzzle: Puzzle) {
  (grid, patches) = fast_tables<n>(puzzle)
  overlays = plain_overlays(puzzle)
  expect patches.count == overlays.patches.size
  ways = moves.orientations(false)
  for id, patch in overlays.patches {
    expect grid.plain(patches.squares[id]) == patch.squares and patches.sizes[id] == patch.size
    if patch.size >= puzzle.min_size and id % 4 == 0 {
      scattered = Board<n> { words: [u64(id) *% 0x9e37_79b9_7f4a_7c15; 2 * n] }
      some_squares = patches.squares[id].within(scattered)
      expect grid.plain(some_squares.plus(patches.mirror(grid, u16(id), some_squares)))
        == overlays.with_partners(patch, grid.plain(some_squares))
    }

    expect ways[patches.moves[id].way] == patch.orientation
  }

  for size in [puzzle.min_size, puzzle.min_size + 2, grid.area + 9] {
    for square in 0..2 * grid.area by 3 {
      expected = overlays.holders_of(square, size).list()
      number = fast_number(grid, square)
      found = patches.holders_of(number, patches.at_least(size)).list()
      expect found == expected
      expect expected.is_empty() or patches.nth_holder(number, expected.size - 1) == expected.last()
      expect patches.count_holders(number, patches.at_least(size)) == expected.size
    }
  }
}

test "the patches and their index are the plain ones" (
  seed: Int,
  area: Area,
  min_size: SmallSize,
  is_one_sided: Bool,
) {
  check_against_plain<1>(random_puzzle(seed, area, min_size, is_one_sided))
  check_against_plain<4>(dense_puzzle(seed, area, min_size, is_one_sided))
  check_against_plain<2>(long_puzzle(seed, area, min_size, is_one_sided))
}

test "so they are with thousands of patches" {
  check_against_plain<2>(random_puzzle(1, 70, 2, false))
}

test "scattered squares have too many patches to number" {
  scattered = "{"#.".repeat(10)}/" + "{".#".repeat(10)}/"
  expect Patches.of(Grid.new<2>(puzzle_of(scattered.repeat(5), scattered.repeat(5)))) is none
}

test "the check of the sort refuses a patch that's out of order, or a count that stops short" {
  expect is_in_order([3, 2, 2], [3, 3, 3, 1, 0])
  expect not is_in_order([2, 3, 2], [3, 3, 3, 2, 0])
  expect not is_in_order([3, 2, 2], [3, 3, 2, 1, 0])
}
