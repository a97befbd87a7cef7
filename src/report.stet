// Puts a search's outcome into words and pictures.
import ./cut { Puzzle }
import ./draw { Style }
import ./solve { Outcome }

pub fn report(puzzle: Puzzle, outcome: Outcome, style: Style) -> Text {
  var text = ""
  for index, cut in outcome.cuts {
    text += "Cut {index + 1}: {pieces(cut.pieces.size)}\n{draw.draw(cut, style)}\n"
  }

  tried = "Tried {outcome.overlays_tried.with_commas()} overlays."
  "{text}{tried} {verdict(puzzle, outcome)}\n"
}

fn verdict(puzzle: Puzzle, outcome: Outcome) -> Text {
  limit = "Any cut needs at least {pieces(outcome.at_least)}"
  if outcome.cuts.first() is some(best) {
    if best.pieces.size == 1 {
      return "The silhouettes are the same shape, so there's nothing to cut."
    }

    if best.pieces.size == outcome.at_least {
      return "No cut has fewer than {pieces(outcome.at_least)}."
    }

    "{limit}, and more --effort may find one with fewer than {best.pieces.size}."
  } else if outcome.at_least > puzzle.most_pieces() {
    "There is no cut whose pieces all have {puzzle.min_size} squares or more."
  } else {
    "Found no cut, but more --effort may. {limit}."
  }
}

fn pieces(count: Int) -> Text { count.with_noun("piece", "pieces") }
