import ./cut { Puzzle }
import ./helpers { piece_of, puzzle_of }
import ./sample_cuts { cut_of }

fn sizes_after_joining(puzzle: Puzzle, pieces: List<Piece>) -> List<Int> {
  join_pairs(cut_of(puzzle, pieces)).pieces.map(piece => piece.squares.size)
}

test "joining goes on until no pair is left, and the largest piece comes first" {
  dots = List.filled_by(3, x => piece_of([(2 + x, 0)], -2, 1))
  expect sizes_after_joining(puzzle_of("#####", "##./###"), [piece_of([(0, 0), (1, 0)])] + dots)
    == [3, 2]
}

test "two pieces are joined even if no one move takes each to its own place" {
  corner = [piece_of([(0, 0), (1, 0)], turns: 1), piece_of([(0, 1)], 1, -1)]
  expect sizes_after_joining(puzzle_of("##/#.", "##/#.", is_one_sided: true), corner) == [3]
}

test "pieces that only make the same shape when flipped stay apart in one-sided material" {
  rows = [piece_of([(0, 0), (1, 0)], 1), piece_of([(1, 1), (2, 1)], -1)]
  expect sizes_after_joining(puzzle_of("##./.##", ".##/##."), rows) == [4]
  expect sizes_after_joining(puzzle_of("##./.##", ".##/##.", is_one_sided: true), rows) == [2, 2]
}

test "pieces that share a move but no edge stay apart" {
  dots = [piece_of([(0, 0)]), piece_of([(1, 1)])]
  expect sizes_after_joining(puzzle_of("#./.#", "#./.#"), dots) == [1, 1]
}
