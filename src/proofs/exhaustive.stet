part of exhaustive

spec fn Opening.opens<B: Bitboard>(self, overlays: Overlays<B>, answer: Answer) -> Bool {
  overlays.carries(@patch, answer, answer.owner(@square))
}

spec fn any_opens<B: Bitboard>(openings: [Opening], overlays: Overlays<B>, answer: Answer) -> Bool {
  any opening in openings { opening.opens(overlays, answer) }
}

spec fn are_enough<B: Bitboard>(openings: [Opening], overlays: Overlays<B>) -> Bool {
  every answer: Answer {
    if overlays.is_for(answer) { open_some_answer(openings, overlays, answer.tiles.size) }
  }
}

spec fn open_some_answer<B: Bitboard>(
  openings: [Opening],
  overlays: Overlays<B>,
  piece_count: Int,
) -> Bool {
  opaque

  any twin: Answer {
    overlays.is_for(twin) and twin.tiles.size == piece_count and any_opens(openings, overlays, twin)
  }
}

spec fn are_for_spares<B: Bitboard>(gaps: B, plan: Plan<B>, answer: Answer) -> Bool {
  every gap: Int {
    if gaps.holds(gap) {
      answer.owner(gap) >= 0 and not plan.pieces(answer).has(answer.owner(gap))
    }
  }
}

spec fn are_all_in<B: Bitboard>(gaps: B, answer: Answer, piece: Int) -> Bool {
  every gap: Int {
    if gaps.holds(gap) { answer.owner(gap) == piece }
  }
}

spec fn no_share_is_over<B: Bitboard>(answer: Answer, gaps: B, most: Int) -> Bool {
  every piece in 0..answer.tiles.size { answer.share(gaps.shared_with(gaps), piece) <= most }
}

proof fn pieces_are_distinct<B: Bitboard>(overlays: Overlays<B>, answer: Answer, plan: Plan<B>) {
  require plan.fits(overlays, answer)

  spec pieces = plan.pieces(answer)
  claim is_distinct(pieces) and pieces.size + plan.spare == answer.tiles.size
  claim every piece in pieces { 0 <= piece < answer.tiles.size }
}

proof fn patch_has_the_share<B: Bitboard>(
  overlays: Overlays<B>,
  answer: Answer,
  gaps: B,
  piece: Int,
) {
  require overlays.is_for(answer), 0 <= piece < answer.tiles.size

  spec held = overlays.patches[overlays.patch_for(answer, piece)].squares.shared_with(gaps)
  claim answer.share(gaps.shared_with(gaps), piece) <= min(2 * answer.size(piece), held.size)

  share_is_at_most_both_sides(answer, gaps.shared_with(gaps), piece)
  no_more_than(gaps.shared_with(gaps).filter(gap => answer.owner(gap) == piece), held)
}

proof fn piece_covers_enough<B: Bitboard>(
  overlays: Overlays<B>,
  answer: Answer,
  plan: Plan<B>,
  gaps: B,
  square: Int,
  most: Int,
) {
  require plan.fits(overlays, answer),
    gaps.holds(square),
    are_for_spares(gaps, plan, answer),
    no_share_is_over(answer, gaps, most)

  spec piece = answer.owner(square)
  spec held = overlays.patches[overlays.patch_for(answer, piece)].squares.shared_with(gaps)
  claim gaps.shared_with(gaps).size - (plan.spare - 1) * most
    <= min(2 * answer.size(piece), held.size)

  patch_has_the_share(overlays, answer, gaps, piece)
  gaps_are_shared(answer, plan.pieces(answer), gaps.shared_with(gaps), piece, most)
}
