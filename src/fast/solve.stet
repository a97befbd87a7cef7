// Runs the fast search, which gives just the plain one's outcome.
import ../answer { Answer, pieces_fit_the_area, takes_at_least }
import ../budget { Budget }
import ../cut { Puzzle }
import ../podium
import ../solve { Outcome, Settings }
import ./anneal
import ./exhaustive
import ./grid { Grid, PlainBoard, has_room_for }
import ./patches { Patches, max_area }

// Returns none if the puzzle is too large for its tables.
pub fn solve(puzzle: Puzzle, settings: Settings) -> Outcome? {
  claim if result is some(outcome) { takes_at_least(puzzle, outcome.at_least) }

  if not has_room_for(puzzle) { return none }
  match puzzle.first.area() {
    ..=64 => solve_on<1>(puzzle, settings)
    ..=128 => solve_on<2>(puzzle, settings)
    area if area <= max_area => solve_on<4>(puzzle, settings)
    else => none
  }
}

fn solve_on<n>(puzzle: Puzzle, settings: Settings) -> Outcome? {
  claim if result is some(outcome) { takes_at_least(puzzle, outcome.at_least) }

  grid = Grid.new<n>(puzzle)
  patches = try Patches.of(grid)
  sweeper = exhaustive.sweeper_for(grid, patches)
  var best = podium.empty_podium<PlainBoard>(settings.cuts_to_keep)
  var budget = Budget.new(settings.overlays / 2), at_least = 1, is_complete = true
  prove every answer: Answer { answer.tiles.size >= 1 } by { pieces_fit_the_area(answer) }
  while at_least <= puzzle.most_pieces() {
    // The bound only rises after a whole sweep has found no cut.
    invariant takes_at_least(puzzle, at_least)

    is_complete = sweeper.sweep(grid, patches, at_least, edit best, edit budget)
    if not is_complete or best.piece_count() is not none { break }
    at_least += 1
  }

  var rest = Budget.new(settings.overlays - budget.spent)
  if not is_complete {
    anneal.improve(grid, patches, at_least, settings.seed, edit best, edit rest)
  }

  Outcome { cuts: best.cuts(puzzle), at_least, overlays_tried: budget.spent + rest.spent }
}
