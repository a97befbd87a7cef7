import ./bitboard { Fixed }
import ./cut { Puzzle }
import ./helpers { dense_puzzle, puzzle_of, random_puzzle }
import ./model

type Area = Int where 1 <= it <= 9
type SmallSize = Int where 1 <= it <= 3

// Returns the size of the best cut's smallest piece, or none if there's no cut.
fn best_size(puzzle: Puzzle, piece_count: Int, places: Int = 1) -> Int? {
  laid = overlays.overlays_of<Fixed<1>>(puzzle)
  var best = podium.empty_podium<Fixed<1>>(places), budget = Budget.new(1 << 50)
  expect sweeper_for(laid).sweep(laid, piece_count, edit best, edit budget)
  cuts = best.cuts(laid)
  expect cuts.all(cut => cut.pieces.size == piece_count)
  cuts.first()?.pieces.last()?.squares.size
}

fn check_against_model(puzzle: Puzzle) {
  expected = model.best_sizes(puzzle)
  for piece_count in 1..=4 {
    expect best_size(puzzle, piece_count) == expected.get(piece_count)
  }
}

test "it agrees with the model on ragged silhouettes" (
  seed: Int,
  area: Area,
  min_size: SmallSize,
  is_one_sided: Bool,
) {
  check_against_model(random_puzzle(seed, area, min_size, is_one_sided))
}

test "it agrees with the model on dense silhouettes" {
  seed = each(0..36)
  check_against_model(dense_puzzle(seed, 8 + seed % 3, 1 + seed / 3 % 3, seed % 2 == 0))
}

test "it agrees with the model on symmetric silhouettes" {
  drawings = [
    "###/#.#/###", "####/####", "##../.##./.##./..##", ".#../.###/###./..#.", "###/###/##.",
  ]
  check_against_model(puzzle_of(each(drawings), each(drawings), 1, each(false, true)))
}

test "two pieces may make the same move" {
  expect best_size(puzzle_of("##.##", "##.##"), 2) == 2
  expect best_size(puzzle_of("######", "######"), 3, places: 5) == 2
}

test "it says when the budget ran out, and never otherwise misses a cut" {
  laid = overlays.overlays_of<Fixed<1>>(puzzle_of("###/###/###", "#########"))
  var was_cut_short = false, was_complete = false
  for limit in 0..6000 by 37 {
    var best = podium.empty_podium<Fixed<1>>(1), budget = Budget.new(limit)
    if sweeper_for(laid).sweep(laid, 3, edit best, edit budget) {
      expect best.piece_count() == 3
      was_complete = true
    } else {
      was_cut_short = true
    }
  }

  expect was_cut_short and was_complete
}
