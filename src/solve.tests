import ./helpers { dense_puzzle, puzzle_of, random_puzzle }
import ./model

type Area = Int where 1 <= it <= 8
type SmallSize = Int where 1 <= it <= 4
type SmallBudget = Int where 1 <= it <= 20_000

fn with_budget(overlays: Positive) -> Settings { Settings { overlays, cuts_to_keep: 2, seed: 0 } }

test "with enough effort, it finds the fewest pieces or shows that there's no cut" (
  seed: Int,
  area: Area,
  min_size: SmallSize,
  is_one_sided: Bool,
) {
  puzzle = random_puzzle(seed, area, min_size, is_one_sided)
  outcome = solve(puzzle, with_budget(1 << 40))
  fewest = model.best_sizes(puzzle).keys().min()
  expect outcome.cuts.first()?.pieces.size == fewest
  expect outcome.at_least == (fewest else area / min_size + 1)
}

test "with too little effort, it never rules out a number of pieces that works" (
  seed: Int,
  min_size: SmallSize,
  limit: SmallBudget,
) {
  puzzle = random_puzzle(seed, 9, min_size, false)
  outcome = solve(puzzle, with_budget(limit))
  expect model.best_sizes(puzzle).keys().all(count => count >= outcome.at_least)
  expect outcome.cuts.all(cut => cut.puzzle == puzzle)
}

test "the kind of bitboard makes no difference" {
  puzzle = dense_puzzle(each(0..3), 40, 2, false)
  expect solve_on<Long>(puzzle, with_budget(20_000))
    == solve_on<Fixed<2>>(puzzle, with_budget(20_000))
}

test "areas at the edge of each kind of bitboard work" {
  area = each(64, 65, 128, 129, 256, 257)
  outcome =
    solve(puzzle_of("#".repeat(area), "#/".repeat(area), is_one_sided: true), with_budget(10_000))
  expect outcome.cuts.map(cut => cut.pieces.size) == [1]
}

test "parts that are drawn far apart don't hide a cut" {
  parts = "###/.##/.#{"/".repeat(50)}..#/###/.##/.###{"/".repeat(16)}##"
  outcome = solve(puzzle_of(parts, ".#.###/.###/..###/####/###"), with_budget(20_000_000))
  expect outcome.at_least == 4 and outcome.cuts.first()?.pieces.size == 4
}
