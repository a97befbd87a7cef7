import ./helpers { piece_of, puzzle_of }
import ./sample_cuts { left_half, right_half }

test "a bar's halves make a block, unless they're too small" {
  expect Cut.of(puzzle_of("####", "##/##", 2), [left_half(), right_half()]) is not none
  expect Cut.of(puzzle_of("####", "##/##", 3), [left_half(), right_half()]) is none
}

test "gaps, overlaps and overhangs are refused in either silhouette" {
  puzzle = puzzle_of("####", "##/##")
  expect Cut.of(puzzle, []) is none
  expect Cut.of(puzzle, [left_half()]) is none
  expect Cut.of(puzzle, [left_half(), piece_of([(0, 0), (1, 0)], 0, 1)]) is none
  expect Cut.of(puzzle, [left_half(), piece_of([(2, 0), (3, 0)], -2, 0)]) is none
  expect Cut.of(puzzle, [left_half(), piece_of([(2, 0), (3, 0)], -1, 1)]) is none
  expect Cut.of(puzzle, [left_half(), right_half(), piece_of([(9, 9)])]) is none
  expect Cut.of(puzzle, [left_half(), right_half(), piece_of([])]) is none
}

test "squares that meet at a corner aren't a piece" {
  expect Cut.of(puzzle_of("#./.#", "#./.#"), [piece_of([(0, 0), (1, 1)])]) is none
}

test "a piece's squares may be given in any order" {
  cup = piece_of([(0, 0), (2, 0), (2, 1), (0, 1), (1, 1)])
  expect Cut.of(puzzle_of("#.#/###", "#.#/###"), [cup]) is not none
}

test "one-sided material can't be flipped" {
  zigzag = piece_of([(0, 0), (1, 0), (1, 1), (2, 1)], 2, is_flipped: true)
  expect Cut.of(puzzle_of("##./.##", ".##/##."), [zigzag]) is not none
  expect Cut.of(puzzle_of("##./.##", ".##/##.", is_one_sided: true), [zigzag]) is none
}
