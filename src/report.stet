// Puts a search's outcome into words and pictures.
import ./answer { Answer, cuts_are_answers, pieces_fit_the_area, takes_at_least }
import ./cut { Cut, Puzzle }
import ./draw { Style }
import ./page
import ./solve { Outcome }

pub type Verdict =
  | same_shape
  | fewest(Int)
  | may_be_fewer(at_least: Int, found: Int)
  | no_cut(min_size: Int)
  | none_found(at_least: Int)

// `wrote_line` is empty unless a template was written.
pub fn report(puzzle: Puzzle, outcome: Outcome, style: Style, wrote_line: Str) -> Text {
  claim result == page.of_cuts(outcome.cuts, style) + wrote_line + last_line(puzzle, outcome)

  var text = ""
  for index, cut in outcome.cuts {
    invariant text == page.of_cuts(outcome.cuts[..index], style)

    text += "Cut {index + 1}: {pieces(cut.pieces.size)}\n{draw.draw(cut, style)}\n"
  }

  text + wrote_line + last_line(puzzle, outcome)
}

fn last_line(puzzle: Puzzle, outcome: Outcome) -> Text {
  "Tried {outcome.overlays_tried.with_commas()} overlays. {verdict(puzzle, outcome).words()}\n"
}

pub fn verdict(puzzle: Puzzle, outcome: Outcome) -> Verdict {
  claim result.agrees_with(outcome.cuts)

  // If the search's bound is right, so is all that the user is told.
  claim if takes_at_least(puzzle, outcome.at_least)
      and every cut in outcome.cuts { cut.puzzle == puzzle } {
    result.is_true_of(puzzle)
  } by {
    cuts_are_answers(puzzle, outcome.at_least)
    if result is :no_cut(_) { too_many_pieces(puzzle, outcome.at_least) }
  }

  match outcome.cuts.first()?.pieces.size {
    some(1) => :same_shape
    some(found) if found == outcome.at_least => :fewest(found)
    some(found) => :may_be_fewer(outcome.at_least, found)
    none if outcome.at_least > puzzle.most_pieces() => :no_cut(puzzle.min_size)
    none => :none_found(outcome.at_least)
  }
}

fn Verdict.words(self) -> Text {
  match self {
    :same_shape => "The silhouettes are the same shape, so there's nothing to cut."
    :fewest(count) => "No cut has fewer than {pieces(count)}."
    :may_be_fewer(at_least, found) =>
      "{limit(at_least)}, and more --effort may find one with fewer than {found}."
    :no_cut(min_size) => "There is no cut whose pieces all have {min_size} squares or more."
    :none_found(at_least) => "Found no cut, but more --effort may. {limit(at_least)}."
  }
}

pub spec fn Verdict.is_true_of(self, puzzle: Puzzle) -> Bool {
  match self {
    :same_shape => any cut: Cut { cut.puzzle == puzzle and cut.pieces.size == 1 }
    :fewest(count) | :may_be_fewer(count, _) | :none_found(count) => puzzle.needs(count)
    :no_cut(min_size) => min_size == puzzle.min_size and every cut: Cut { cut.puzzle != puzzle }
  }
}

// Under a cut of 6 pieces, "No cut has fewer than 5" may be true, but passes it off as the best.
pub spec fn Verdict.agrees_with(self, drawn: [Cut]) -> Bool {
  first_size = drawn.first()?.pieces.size
  match self {
    :same_shape => first_size == 1
    :fewest(count) | :may_be_fewer(_, count) => first_size == count
    :no_cut(_) | :none_found(_) => drawn.is_empty()
  }
}

fn limit(at_least: Int) -> Text { "Any cut needs at least {pieces(at_least)}" }
fn pieces(count: Int) -> Text { count.with_noun("piece", "pieces") }

proof fn too_many_pieces(puzzle: Puzzle, at_least: Int) {
  require takes_at_least(puzzle, at_least), at_least > puzzle.most_pieces()
  claim every cut: Cut { cut.puzzle != puzzle }

  prove every answer: Answer { answer.puzzle != puzzle } by { pieces_fit_the_area(answer) }
  prove every cut: Cut { cut.puzzle != puzzle } by { cuts_are_answers(puzzle, cut.pieces.size + 1) }
}
