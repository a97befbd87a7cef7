// Runs the whole search for a puzzle.
import ./anneal
import ./answer { Answer, pieces_fit_the_area, takes_at_least }
import ./bitboard { Bitboard, Fixed, Long }
import ./budget { Budget }
import ./cut { Cut, Puzzle }
import ./exhaustive
import ./fast/solve as fast
import ./join { has_needless_pair, join_pairs }
import ./overlays
import ./podium

pub type Positive = Int where it >= 1

pub data Settings { overlays: Positive, cuts_to_keep: Positive, seed: Int }

// The best cut comes first. Every number of pieces below `at_least` has been ruled out.
pub data Outcome { cuts: List<Cut>, at_least: Int, overlays_tried: Int }

pub fn solve(puzzle: Puzzle, settings: Settings) -> Outcome {
  claim takes_at_least(puzzle, result.at_least)
  claim every cut in result.cuts { cut.puzzle == puzzle and cut.pieces.size >= result.at_least }
  claim every cut in result.cuts { not has_needless_pair(cut) }
  claim podium.are_best_first(result.cuts)

  found = fast.solve(puzzle, settings) else plain_solve(puzzle, settings)

  // The local search can leave two pieces that could be one.
  outcome = Outcome { ..found, cuts: podium.ranked(found.cuts.map(cut => join_pairs(cut))) }

  // The cuts may come from the local search, which isn't proved.
  is_consistent =
    outcome.cuts.all(cut => cut.puzzle == puzzle and cut.pieces.size >= outcome.at_least)
  if not is_consistent { panic("the search found a cut that it had ruled out") }
  outcome
}

pub fn plain_solve(puzzle: Puzzle, settings: Settings) -> Outcome {
  claim takes_at_least(puzzle, result.at_least)

  match 2 * puzzle.first.area() {
    ..=128 => solve_on<Fixed<2>>(puzzle, settings)
    ..=256 => solve_on<Fixed<4>>(puzzle, settings)
    ..=512 => solve_on<Fixed<8>>(puzzle, settings)
    else => solve_on<Long>(puzzle, settings)
  }
}

// The exhaustive search goes first, with up to half of the budget, and tries one piece, then two,
// and so on. If it can't get to the end, the local search has the rest.
fn solve_on<B: Bitboard>(puzzle: Puzzle, settings: Settings) -> Outcome {
  claim takes_at_least(puzzle, result.at_least)

  laid = overlays.overlays_of<B>(puzzle)
  sweeper = exhaustive.sweeper_for(laid)
  var best = podium.empty_podium<B>(settings.cuts_to_keep)
  var budget = Budget.new(settings.overlays / 2), at_least = 1, is_complete = true
  prove every answer: Answer { answer.tiles.size >= 1 } by { pieces_fit_the_area(answer) }
  while at_least <= puzzle.most_pieces() {
    // The bound only rises after a whole sweep has found no cut.
    invariant takes_at_least(puzzle, at_least)

    is_complete = sweeper.sweep(laid, at_least, edit best, edit budget)
    if not is_complete or best.piece_count() is not none { break }
    at_least += 1
  }

  var rest = Budget.new(settings.overlays - budget.spent)
  if not is_complete {
    anneal.improve(laid, at_least, settings.seed, edit best, edit rest)
  }

  Outcome { cuts: best.cuts(puzzle), at_least, overlays_tried: budget.spent + rest.spent }
}
