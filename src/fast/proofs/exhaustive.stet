part of exhaustive

spec fn Opening.opens<n>(self, grid: Grid<n>, patches: Patches<n>, answer: Answer) -> Bool {
  grid.all.holds(@square) and @patch == patches.patch_for(grid, answer, grid.owner(answer, @square))
}

spec fn any_opens<n>(
  openings: [Opening],
  grid: Grid<n>,
  patches: Patches<n>,
  answer: Answer,
) -> Bool {
  any opening in openings { opening.opens(grid, patches, answer) }
}

spec fn are_enough<n>(openings: [Opening], grid: Grid<n>, patches: Patches<n>) -> Bool {
  every answer: Answer {
    if patches.is_for(grid, answer) { open_some_answer(openings, grid, patches, answer.tiles.size) }
  }
}

spec fn open_some_answer<n>(
  openings: [Opening],
  grid: Grid<n>,
  patches: Patches<n>,
  piece_count: Int,
) -> Bool {
  opaque

  any twin: Answer {
    patches.is_for(grid, twin)
      and twin.tiles.size == piece_count
      and any_opens(openings, grid, patches, twin)
  }
}

// What the search keeps from one step to the next is up to date.
spec fn Search.is_ready<n>(self) -> Bool {
  @sieve.is_for(@grid, @patches) and (@podium.has_cut() or @size_to_reach <= @grid.puzzle.min_size)
}

spec fn Search.follows_on<n>(self, before: Search<n>) -> Bool {
  (@is_ready() or not before.is_ready()) and (@is_excused() or not before.is_excused())
}

// The plan fits the answer, and its spare pieces have the gaps, which include the square.
spec fn Search.seeks<n>(self, answer: Answer, plan: Plan<n>, square: Int, gaps: Board<n>) -> Bool {
  plan.fits(@grid, @patches, answer)
    and gaps.holds(square)
    and are_for_spares(gaps, @grid, plan, answer)
}

// The patch for the piece that has the square.
spec fn Search.wanted<n>(self, answer: Answer, square: Int) -> Int {
  @patches.patch_for(@grid, answer, @grid.owner(answer, square))
}

spec fn are_for_spares<n>(gaps: Board<n>, grid: Grid<n>, plan: Plan<n>, answer: Answer) -> Bool {
  every gap: Int {
    if gaps.holds(gap) { plan.is_for_a_spare(grid, answer, gap) }
  }
}

// The patch passes each test that `add_last_piece` makes.
spec fn is_last_piece<n>(
  grid: Grid<n>,
  patches: Patches<n>,
  plan: Plan<n>,
  cover: Cover<n>,
  square: Int,
  gaps: Board<n>,
  id: Int,
) -> Bool {
  covers.is_cover(patches, id, gaps, plan.min_size)
    and patches.moves.get(id) is some(move)
    and not plan.taken.holds(grid.across(move, square))
    and rivals.can_finish(grid, patches, plan, cover, id)
}

proof fn last_piece_is_found<n>(
  grid: Grid<n>,
  patches: Patches<n>,
  answer: Answer,
  plan: Plan<n>,
  cover: Cover<n>,
  square: Int,
  gaps: Board<n>,
) {
  require plan.fits(grid, patches, answer), plan.spare() <= 1, cover.is_of(plan.filled())
  require gaps.holds(square), are_for_spares(gaps, grid, plan, answer)

  spec piece = grid.owner(answer, square)
  spec patch = patches.patch_for(grid, answer, piece)
  claim is_last_piece(grid, patches, plan, cover, square, gaps, patch)

  pieces_are_distinct(grid, patches, answer, plan)
  one_piece_is_left(answer, plan.pieces(grid, answer), piece)
  prove Ending { answer, piece, patch }.is_of(grid, patches, plan)
  covers.piece_is_a_cover(grid, patches, answer, piece, gaps, plan.min_size)
}

// The patch passes each test that `add_piece` makes.
spec fn is_next_piece<n>(
  grid: Grid<n>,
  patches: Patches<n>,
  plan: Plan<n>,
  square: Int,
  gaps: Board<n>,
  most: Int,
  id: Int,
) -> Bool {
  patches.is_usable(grid, id)
    and patches.squares[id].holds(square)
    and count_held(patches.squares[id], gaps) >= gaps.members().size - (plan.spare() - 1) * most
    and (plan.spare() > 2
      or (sieve.is_promising(grid, patches, id, square, gaps, most) and any last: Int {
        covers.is_cover(patches, last, gaps.without(patches.squares[id]), plan.min_size)
      }))
}

spec fn share<n>(grid: Grid<n>, answer: Answer, gaps: Board<n>, piece: Int) -> Int {
  answer.share(grid.numbers(gaps.members()), piece)
}

proof fn patch_has_the_share<n>(
  grid: Grid<n>,
  patches: Patches<n>,
  answer: Answer,
  gaps: Board<n>,
  piece: Int,
) {
  require patches.is_for(grid, answer), 0 <= piece < answer.tiles.size, grid.all.includes(gaps)

  spec patch = patches.squares[patches.patch_for(grid, answer, piece)]
  spec owned = gaps.members().filter(gap => grid.owner(answer, gap) == piece)
  claim share(grid, answer, gaps, piece) == owned.size
  claim owned.size <= min(2 * answer.size(piece), count_held(patch, gaps))

  squares_have_numbers(grid, answer, gaps.members())
  share_is_at_most_both_sides(answer, grid.numbers(gaps.members()), piece)
  no_more_than(owned, patch.within(gaps).members())
}

proof fn no_piece_has_more<n>(
  grid: Grid<n>,
  patches: Patches<n>,
  answer: Answer,
  gaps: Board<n>,
  most: Int,
  tried: Int,
) {
  require patches.is_for(grid, answer), grid.all.includes(gaps), tried >= 0
  require covers.holds_no_more(patches, gaps, most, tried),
    covers.is_too_small(patches, tried, most)
  claim every piece in 0..answer.tiles.size { share(grid, answer, gaps, piece) <= most } by {
    patch_has_the_share(grid, patches, answer, gaps, piece)
  }
}

proof fn next_piece_is_found<n>(
  grid: Grid<n>,
  patches: Patches<n>,
  answer: Answer,
  plan: Plan<n>,
  square: Int,
  gaps: Board<n>,
  most: Int,
) {
  require plan.fits(grid, patches, answer),
    gaps.holds(square),
    are_for_spares(gaps, grid, plan, answer)
  require every other in 0..answer.tiles.size { share(grid, answer, gaps, other) <= most }

  spec piece = grid.owner(answer, square)
  spec id = patches.patch_for(grid, answer, piece)
  claim is_next_piece(grid, patches, plan, square, gaps, most, id)
  claim gaps.members().size - (plan.spare() - 1) * most <= 2 * patches.sizes[id]

  pieces = plan.pieces(grid, answer)
  pieces_are_distinct(grid, patches, answer, plan)
  squares_have_numbers(grid, answer, gaps.members())
  patch_has_the_share(grid, patches, answer, gaps, piece)
  gaps_are_shared(answer, pieces, grid.numbers(gaps.members()), piece, most)
  if plan.spare() > 2 { return }

  left = gaps.without(patches.squares[id])
  last = grid.owner(answer, left.members().first() else square)
  prove every gap: Int {
    if left.holds(gap) {
      grid.owner(answer, gap) >= 0 and not (pieces + [piece]).has(grid.owner(answer, gap))
    }
  }

  prove every gap: Int {
    if left.holds(gap) { grid.owner(answer, gap) == last }
  } by {
    prove left.members().has(gap) and left.holds(left.members()[0])
    one_piece_is_left(answer, pieces + [piece], last)
  }

  covers.piece_is_a_cover(grid, patches, answer, last, left, 0)
  covers.piece_is_a_cover(grid, patches, answer, last, left, plan.min_size)
  patch_has_the_share(grid, patches, answer, gaps, last)
  no_more_than(left.members(), gaps.members().filter(gap => grid.owner(answer, gap) == last))
}
