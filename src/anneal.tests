import ./bitboard { Fixed }
import ./cut { Cut }
import ./helpers { dense_puzzle, puzzle_of, random_puzzle }
import ./model

type Area = Int where 1 <= it <= 30

fn annealed(puzzle: Puzzle, limit: Int, capacity: Int = 1) -> List<Cut> {
  laid = overlays.overlays_of<Fixed<1>>(puzzle)
  var best = podium.empty_podium<Fixed<1>>(capacity), budget = Budget.new(limit)
  improve(laid, 1, 0, edit best, edit budget)
  best.cuts(laid.puzzle)
}

test "on small puzzles, it finds as few pieces as the model" {
  seed = each(0..18)
  puzzle = dense_puzzle(seed, 9, 1 + seed % 3, seed % 2 == 0)
  expect annealed(puzzle, 60_000).first()?.pieces.size == model.best_sizes(puzzle).keys().min()
}

test "with a minimum size of 1, it finds a cut however small the budget" (
  seed: Int,
  area: Area,
  is_one_sided: Bool,
) {
  expect annealed(random_puzzle(seed, area, 1, is_one_sided), 0).size == 1
}

test "it goes on to find other cuts with as few pieces" {
  cuts = annealed(puzzle_of("###.####/###.####/###.####/....####", "#####/".repeat(5)), 400_000, 3)
  expect cuts.map(cut => cut.pieces.size) == [4, 4, 4]
}
