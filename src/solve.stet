// Runs the whole search for a puzzle.
import ./bitboard { Bitboard, Fixed, Long }
import ./budget { Budget }
import ./cut { Cut, Puzzle }
import ./exhaustive
import ./overlays
import ./podium

pub type Positive = Int where it >= 1

pub data Settings { overlays: Positive, cuts_to_keep: Positive }

// The best cut comes first. Every number of pieces below `at_least` has been ruled out.
pub data Outcome { cuts: List<Cut>, at_least: Int, overlays_tried: Int }

pub fn solve(puzzle: Puzzle, settings: Settings) -> Outcome {
  match 2 * puzzle.first.area() {
    ..=128 => solve_on<Fixed<2>>(puzzle, settings)
    ..=256 => solve_on<Fixed<4>>(puzzle, settings)
    ..=512 => solve_on<Fixed<8>>(puzzle, settings)
    else => solve_on<Long>(puzzle, settings)
  }
}

// No cut can have more pieces than this, since each needs its minimum size.
pub fn most_pieces(puzzle: Puzzle) -> Int { puzzle.first.area() / puzzle.min_size }

fn solve_on<B: Bitboard>(puzzle: Puzzle, settings: Settings) -> Outcome {
  laid = overlays.overlays_of<B>(puzzle)
  sweeper = exhaustive.sweeper_for(laid)
  var best = podium.empty_podium<B>(settings.cuts_to_keep)
  var budget = Budget.new(settings.overlays), at_least = 1
  while at_least <= most_pieces(puzzle) {
    is_complete = sweeper.sweep(laid, at_least, edit best, edit budget)
    if not is_complete or best.piece_count() is not none { break }
    at_least += 1
  }

  Outcome { cuts: best.cuts(laid), at_least, overlays_tried: budget.spent }
}
