part of rivals

// The last piece has the gaps. An uncontested square is its slot's, unless it's the last piece's.
spec fn Ending.agrees_with<n>(
  self,
  grid: Grid<n>,
  plan: Plan<n>,
  gaps: Board<n>,
  uncontested: Board<n>,
) -> Bool {
  (every gap: Int {
    if gaps.holds(gap) { grid.owner(@answer, gap) == @piece }
  })
    and every square: Int {
      if uncontested.holds(square) { @leaves_to_slot(grid, plan, square) }
    }
}

spec fn Ending.leaves_to_slot<n>(self, grid: Grid<n>, plan: Plan<n>, square: Int) -> Bool {
  owner = grid.owner(@answer, square)
  owner == @piece or every slot in plan.filled() {
    if slot.reach.holds(square) { owner == slot.piece(grid, @answer) }
  }
}

// The same, in one silhouette.
spec fn Ending.is_seen_from<n>(
  self,
  grid: Grid<n>,
  patches: Patches<n>,
  plan: Plan<n>,
  side: Side,
  gaps: Half<n>,
  uncontested: Half<n>,
) -> Bool {
  opaque

  @is_of(grid, patches, plan)
    and @has_gaps(grid, 64 * n * side, gaps)
    and @leaves_all(grid, plan, 64 * n * side, uncontested)
}

spec fn Ending.has_gaps<n>(self, grid: Grid<n>, start: Int, gaps: Half<n>) -> Bool {
  every gap: Int {
    if gaps.holds(gap) { grid.owner(@answer, start + gap) == @piece }
  }
}

spec fn Ending.leaves_all<n>(
  self,
  grid: Grid<n>,
  plan: Plan<n>,
  start: Int,
  squares: Half<n>,
) -> Bool {
  every square: Int {
    if squares.holds(square) { @leaves_to_slot(grid, plan, start + square) }
  }
}

spec fn Ending.is_kept(self, ids: [PatchId], before: [u16], places: [u16], count: Int) -> Bool {
  every place in before {
    if ids.get(place) is some(id) and id == @patch { is_among(places, count, place) }
  }
}

// The first word of the silhouette that a word isn't in.
spec fn far_word(word: Int, n: Int) -> Int {
  if word < n { n } else { 0 }
}

// Look for the needs among any squares that aren't the last piece's. A lane that finds one has a
// square of one of the first slots, and no lane finds two.
spec fn Needs.is_right<n>(
  self,
  grid: Grid<n>,
  plan: Plan<n>,
  end: Ending,
  word: Int,
  slot_count: Int,
) -> Bool {
  opaque

  every words: [u64; 2] {
    every lane in 0..64 {
      if end.avoids(grid, word, words) {
        @is_right_at(grid, plan, end, word, slot_count, words, lane)
      }
    }
  }
}

spec fn Needs.is_right_at<n>(
  self,
  grid: Grid<n>,
  plan: Plan<n>,
  end: Ending,
  word: Int,
  slot_count: Int,
  words: [u64; 2],
  lane: Int,
) -> Bool {
  require 0 <= lane < 64

  (first, second) = (@first.lane(lane).finds(words), @second.lane(lane).finds(words))
  not (first and second)
    and if first or second {
      any at, slot in plan.filled() {
        at < slot_count and slot.piece(grid, end.answer) == grid.owner(end.answer, 64 * word + lane)
      }
    }
}

spec fn Ending.avoids<n>(self, grid: Grid<n>, word: Int, words: [u64; 2]) -> Bool {
  opaque

  every square in 0..64 * n {
    if is_set(words, square) {
      grid.owner(@answer, 64 * far_word(word, n) + square) != @piece
    }
  }
}

// Each lane for a square of the patch is for that square's partner.
spec fn has_partners<n>(
  lookup: Lookup,
  grid: Grid<n>,
  patches: Patches<n>,
  id: Int,
  word: Int,
) -> Bool {
  patches.is_usable(grid, id) and every square in 64 * word..64 * word + 64 {
    if patches.squares[id].holds(square) {
      lookup.is_for(square - 64 * word, grid.across(patches.moves[id], square) % (64 * n))
    }
  }
}

proof fn lane_finds_partner<n>(
  grid: Grid<n>,
  patches: Patches<n>,
  id: Int,
  word: Int,
  lane: Int,
  lookup: Lookup,
  half: Half<n>,
) {
  require n <= 2, 0 <= word < 2 * n, 0 <= lane < 64, has_partners(lookup, grid, patches, id, word)
  require patches.squares[id].holds(64 * word + lane)

  spec partner = grid.across(patches.moves[id], 64 * word + lane) - 64 * far_word(word, n)
  claim 0 <= partner < 64 * n and lookup.lane(lane).is_for(partner)
  claim lookup.lane(lane).finds([half.words[0], half.words[n - 1]]) == half.holds(partner)

  prove partner == grid.across(patches.moves[id], 64 * word + lane) % (64 * n)
}

proof fn one_more_need<n>(
  grid: Grid<n>,
  patches: Patches<n>,
  plan: Plan<n>,
  end: Ending,
  word: Int,
  at: Int,
  uncontested: Half<n>,
  lookup: Lookup,
  before: Needs,
  after: Needs,
) {
  require n <= 2, 0 <= word < 2 * n, end.is_of(grid, patches, plan), 0 <= at < plan.used

  spec slot = plan.filled()[at]

  require end.leaves_all(grid, plan, 64 * far_word(word, n), uncontested)
  require has_partners(lookup, grid, patches, slot.patch, word),
    before.is_right(grid, plan, end, word, at)
  require every lane in 0..64 {
    if slot.reach.holds(64 * word + lane)
        and lookup.lane(lane).finds([uncontested.words[0], uncontested.words[n - 1]]) {
      after.first.lane(lane) == lookup.lane(lane)
        and after.second.lane(lane) == before.first.lane(lane)
    } else {
      after.first.lane(lane) == before.first.lane(lane)
        and after.second.lane(lane) == before.second.lane(lane)
    }
  }

  claim after.is_right(grid, plan, end, word, at + 1)

  prove slot.reaches_piece(grid, patches, end.answer)
  prove every words: [u64; 2] {
    every lane in 0..64 {
      if end.avoids(grid, word, words) {
        after.is_right_at(grid, plan, end, word, at + 1, words, lane)
      }
    }
  } by {
    square = 64 * word + lane
    prove before.is_right_at(grid, plan, end, word, at, words, lane)

    if slot.reach.holds(square)
        and lookup.lane(lane).finds([uncontested.words[0], uncontested.words[n - 1]])
        and lookup.lane(lane).finds(words) {
      lane_finds_partner(grid, patches, slot.patch, word, lane, lookup, uncontested)
    }
  }
}

proof fn lane_has_no_rivals<n>(
  grid: Grid<n>,
  patches: Patches<n>,
  plan: Plan<n>,
  end: Ending,
  word: Int,
  lane: Int,
  gaps: Half<n>,
  partners: Lookup,
  needs: Needs,
) {
  require n <= 2, 0 <= word < 2 * n, 0 <= lane < 64, end.is_of(grid, patches, plan)

  spec far = far_word(word, n)

  require end.has_gaps(grid, 64 * far, gaps),
    has_partners(partners, grid, patches, end.patch, word),
    needs.is_right(grid, plan, end, word, plan.used)

  spec patch = patches.squares[end.patch]
  spec words = words_out_of_reach(patch, plan.taken, far)
  spec first = needs.first.lane(lane).finds(words)
  spec second = needs.second.lane(lane).finds(words)
  claim not (first and second)
  claim not ((first or second)
    and patch.holds(64 * word + lane)
    and partners.lane(lane).finds([gaps.words[0], gaps.words[n - 1]]))

  prove needs.is_right_at(grid, plan, end, word, plan.used, words, lane)

  if patch.holds(64 * word + lane) {
    lane_finds_partner(grid, patches, end.patch, word, lane, partners, gaps)
  }
}

spec fn words_out_of_reach<n>(patch: Board<n>, taken: Board<n>, far: Int) -> [u64; 2] {
  require n <= 2, far == 0 or far == n
  claim every square in 0..64 * n {
    is_set(result, square) == (not patch.holds(64 * far + square) or taken.holds(64 * far + square))
  }

  [~patch.words[far] | taken.words[far], ~patch.words[far + n - 1] | taken.words[far + n - 1]]
}
