import ./sample_cuts { halved_bar }

test "the verdict says no more than the search has shown" {
  cut = halved_bar(min_size: 2)
  puzzle = cut.puzzle
  expect verdict(puzzle, Outcome { cuts: [cut], at_least: 2, overlays_tried: 9 }).words()
    == "No cut has fewer than 2 pieces."
  expect verdict(puzzle, Outcome { cuts: [cut], at_least: 1, overlays_tried: 9 }).words()
    == "Any cut needs at least 1 piece, and more --effort may find one with fewer than 2."
  expect verdict(puzzle, Outcome { cuts: [], at_least: 2, overlays_tried: 9 }).words()
    == "Found no cut, but more --effort may. Any cut needs at least 2 pieces."
  expect verdict(puzzle, Outcome { cuts: [], at_least: 3, overlays_tried: 9 }).words()
    == "There is no cut whose pieces all have 2 squares or more."
}
