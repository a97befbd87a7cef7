import ./cut { Cut }
import ./helpers { piece_of, puzzle_of }

test "the verdict says no more than the search has shown" {
  puzzle = puzzle_of("####", "##/##", 2)
  halves = [piece_of([(0, 0), (1, 0)]), piece_of([(2, 0), (3, 0)], -2, 1)]
  cut = Cut.of(puzzle, halves) else panic("the cut is valid")
  expect verdict(puzzle, Outcome { cuts: [cut], at_least: 2, overlays_tried: 9 }).words()
    == "No cut has fewer than 2 pieces."
  expect verdict(puzzle, Outcome { cuts: [cut], at_least: 1, overlays_tried: 9 }).words()
    == "Any cut needs at least 1 piece, and more --effort may find one with fewer than 2."
  expect verdict(puzzle, Outcome { cuts: [], at_least: 2, overlays_tried: 9 }).words()
    == "Found no cut, but more --effort may. Any cut needs at least 2 pieces."
  expect verdict(puzzle, Outcome { cuts: [], at_least: 3, overlays_tried: 9 }).words()
    == "There is no cut whose pieces all have 2 squares or more."
}
