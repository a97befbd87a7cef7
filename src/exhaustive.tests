import random
import ./bitboard { Fixed }
import ./helpers { dense_puzzle, patch_joining, puzzle_of, random_puzzle }
import ./model
import ./shape { Shape, Square }
import ./cut { Puzzle }
import ./moves

type Area = Int where 1 <= it <= 9
type SmallSize = Int where 1 <= it <= 3

// Returns the size of the best cut's smallest piece, or none if there's no cut.
fn best_size(puzzle: Puzzle, piece_count: Int, capacity: Int = 1) -> Int? {
  laid = overlays.overlays_of<Fixed<2>>(puzzle)
  var best = podium.empty_podium<Fixed<2>>(capacity), budget = Budget.new(1 << 50)
  expect sweeper_for(laid).sweep(laid, piece_count, edit best, edit budget)
  cuts = best.cuts(laid.puzzle)
  expect cuts.all(cut => cut.pieces.size == piece_count)
  cuts.first()?.pieces.last()?.squares.size
}

fn check_against_model(puzzle: Puzzle) {
  expected = model.best_sizes(puzzle)
  for piece_count in 1..=4 {
    expect best_size(puzzle, piece_count) == expected.get(piece_count)
  }
}

test "it agrees with the model on ragged silhouettes" (
  seed: Int,
  area: Area,
  min_size: SmallSize,
  is_one_sided: Bool,
) {
  check_against_model(random_puzzle(seed, area, min_size, is_one_sided))
}

test "it agrees with the model on dense silhouettes" {
  seed = each(0..36)
  check_against_model(dense_puzzle(seed, 8 + seed % 3, 1 + seed / 3 % 3, seed % 2 == 0))
}

test "it agrees with the model on symmetric silhouettes" {
  drawings = [
    "###/#.#/###", "####/####", "##../.##./.##./..##", ".#../.###/###./..#.", "###/###/##.",
  ]
  check_against_model(puzzle_of(each(drawings), each(drawings), 1, each(false, true)))
}

test "two pieces may make the same move" {
  expect best_size(puzzle_of("##.##", "##.##"), 2) == 2
  expect best_size(puzzle_of("######", "######"), 3, capacity: 5) == 2
}

test "it says when the budget ran out, and never otherwise misses a cut" {
  laid = overlays.overlays_of<Fixed<1>>(puzzle_of("###/###/###", "#########"))
  var was_cut_short = false, was_complete = false
  for limit in 0..6000 by 37 {
    var best = podium.empty_podium<Fixed<1>>(1), budget = Budget.new(limit)
    if sweeper_for(laid).sweep(laid, 3, edit best, edit budget) {
      expect best.piece_count() == 3
      was_complete = true
    } else {
      was_cut_short = true
    }
  }

  expect was_cut_short and was_complete
}

// Cuts a box into three pieces along two staircases, and heaps them up at random. Returns the
// puzzle and the size of the smallest piece.
fn planted(seed: Int, is_one_sided: Bool) -> (Puzzle, Int) {
  var rng = random.new(seed), pieces = List.filled(3, List<Square>())
  for y in 0..5 {
    (left, right) = (1 + rng.below(3), 5 + rng.below(3))
    for x in 0..8 {
      pieces[Int(x >= left) + Int(x >= right)].push(Square { x, y })
    }
  }

  var heap = List<Square>()
  ways = moves.orientations(is_one_sided)
  for piece in pieces {
    turned = ways[rng.below(ways.size)].shape_of(piece).squares
    x = rng.below(4)
    var dropped = turned.map(square => Square { x: square.x + x, y: square.y })
    while dropped.any(square => heap.has(square)) {
      for edit square in dropped { square.y += 1 }
    }

    heap.append(dropped)
  }

  smallest = pieces.map(piece => piece.size).min() else panic("there are three pieces")
  (
    Puzzle { first: Shape.of(pieces.flatten()), second: Shape.of(heap), min_size: 1, is_one_sided },
    smallest,
  )
}

test "on a puzzle too large for the model, it does as well as a cut that was planted" {
  seed = each(0..12)
  (puzzle, smallest) = planted(seed, seed % 2 == 0)
  expect best_size(puzzle, 3) is some(size) and size >= smallest
}

test "it doesn't rule out a number of pieces with less work than a whole sweep takes" {
  laid = overlays.overlays_of<Fixed<1>>(
    puzzle_of("#####/".repeat(5), "###.####/".repeat(3) + "....####")
  )
  sweeper = sweeper_for(laid)
  var best = podium.empty_podium<Fixed<1>>(1), whole = Budget.new(1 << 50)
  expect sweeper.sweep(laid, 3, edit best, edit whole) and best.piece_count() is none
  for percent in 5..=200 by 5 {
    var budget = Budget.new(whole.spent * percent / 100)
    if sweeper.sweep(laid, 3, edit best, edit budget) { expect budget.spent >= whole.spent }
  }

  // This opening is the only job, so nothing else can hide that it was cut short.
  var too_little = Budget.new(2)
  expect not Sweeper { ..sweeper, openings: [sweeper.openings[0]] }.sweep(
    laid,
    3,
    edit best,
    edit too_little,
  )
}

// The first patch reaches every square, so there are no gaps to guide the search.
test "it agrees with the model when the silhouettes are the same" {
  seed = each(0..24)
  puzzle = random_puzzle(seed, 8 + seed % 3, 1, seed % 2 == 0)
  check_against_model(Puzzle { ..puzzle, second: puzzle.first })
}

test "with no gaps left, the next square may still go to an old piece" {
  // The first piece has square 1, so a new one that had square 0 would be too small.
  bars = overlays.overlays_of<Fixed<1>>(puzzle_of("######", "######", 2))
  choices = count_choices(bars)
  var search = Search {
    overlays: bars,
    choices,
    budget: Budget.new(1 << 50),
    podium: podium.empty_podium<Fixed<1>>(1),
  }

  search.try_patch(plan.empty_plan(bars, 2, 2), patch_joining(bars, 1, 7), 1)
  expect search.podium.piece_count() == 2
}
