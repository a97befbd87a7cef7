part of plan

spec fn is_paired<B: Bitboard>(squares: B, answer: Answer) -> Bool {
  opaque

  every square: Int {
    if squares.holds(square) { squares.holds(answer.mate(square)) }
  }
}

spec fn Slot.may_lose<B: Bitboard>(self, answer: Answer, squares: B) -> Bool {
  every square: Int {
    if squares.holds(square) {
      @reach.holds(square) and answer.owner(square) != @piece(answer)
    }
  }
}

spec fn Plan.may_claim<B: Bitboard>(self, answer: Answer, at: Int, squares: B) -> Bool {
  0 <= at < @slots.size and every square: Int {
    if squares.holds(square) {
      answer.owner(square) == @slots[at].piece(answer) and not @taken.holds(square)
    }
  }
}

// All that's newly taken is in one slot's piece.
spec fn Plan.grows_by<B: Bitboard>(self, after: Plan<B>, answer: Answer, at: Int) -> Bool {
  require 0 <= at < @slots.size

  every square: Int {
    if after.taken.holds(square) {
      @taken.holds(square) or answer.owner(square) == @slots[at].piece(answer)
    }
  }
}

// Each slot from this one on may claim all of the squares that it can reach.
spec fn Plan.are_forced<B: Bitboard>(self, answer: Answer, squares: B, from: Int) -> Bool {
  every at in max(from, 0)..@slots.size {
    every square: Int {
      if squares.holds(square) and @slots[at].reach.holds(square) {
        answer.owner(square) == @slots[at].piece(answer) and not @taken.holds(square)
      }
    }
  }
}

pub spec fn Cover.is_of<B: Bitboard>(self, slots: [Slot<B>]) -> Bool {
  (every slot in slots { @once.includes(slot.reach) }) and every j in 0..slots.size {
    every i in 0..j {
      every square: Int {
        if slots[i].reach.holds(square) and slots[j].reach.holds(square) { @twice.holds(square) }
      }
    }
  }
}

// Every square is within reach, and one that's uncontested is in the piece of the slot that has it.
spec fn Plan.is_guided_by<B: Bitboard>(self, cover: Cover<B>, answer: Answer) -> Bool {
  (every square in 0..answer.square_count() { cover.once.holds(square) }) and every slot in @slots {
    every square in 0..answer.square_count() {
      if slot.reach.holds(square) and not cover.twice.holds(square) {
        answer.owner(square) == slot.piece(answer)
      }
    }
  }
}

pub proof fn square_has_a_slot<B: Bitboard>(
  overlays: Overlays<B>,
  answer: Answer,
  plan: Plan<B>,
  square: Int,
) {
  require plan.fits(overlays, answer), plan.spare == 0, 0 <= square < answer.square_count()
  claim any slot in plan.slots {
    slot.piece(answer) == answer.owner(square)
      and slot.reach.holds(square)
      and overlays.patches.get(slot.patch) is some(patch)
      and overlays.partner_of(patch, square) == answer.mate(square)
  }

  pigeonhole_in_range(plan.slots, slot => slot.piece(answer), 0, answer.tiles.size)
}

proof fn every_piece_has_a_slot<B: Bitboard>(
  overlays: Overlays<B>,
  answer: Answer,
  plan: Plan<B>,
  cover: Cover<B>,
) {
  require plan.fits(overlays, answer), plan.spare == 0, cover.is_of(plan.slots)
  claim plan.is_guided_by(cover, answer)

  prove every square in 0..answer.square_count() {
    cover.once.holds(square) and every slot in plan.slots {
      if slot.reach.holds(square) and not cover.twice.holds(square) {
        answer.owner(square) == slot.piece(answer)
      }
    }
  } by {
    square_has_a_slot(overlays, answer, plan, square)
  }
}

proof fn new_slot_fits<B: Bitboard>(
  overlays: Overlays<B>,
  answer: Answer,
  patch: Int,
  square: Int,
) {
  require overlays.carries(patch, answer, answer.owner(square))
  claim answer.owner(square) >= 0
  claim every other: Int {
    if answer.owner(other) == answer.owner(square) { overlays.patches[patch].squares.holds(other) }
  }
}

proof fn partners_may_be_claimed<B: Bitboard>(
  overlays: Overlays<B>,
  answer: Answer,
  plan: Plan<B>,
  at: Int,
  squares: B,
  gained: B,
) {
  require plan.fits(overlays, answer), plan.may_claim(answer, at, squares)

  spec patch = overlays.patches[plan.slots[at].patch]

  require every square: Int {
    if squares.holds(square) {
      gained.holds(square) and gained.holds(overlays.partner_of(patch, square))
    }
  }

  require every other: Int {
    if gained.holds(other) {
      squares.holds(other) or any square: Int {
        squares.holds(square) and overlays.partner_of(patch, square) == other
      }
    }
  }

  claim plan.may_claim(answer, at, gained) and is_paired(gained, answer)

  prove every square: Int {
    mate = overlays.partner_of(patch, square)
    if squares.holds(square) {
      mate == answer.mate(square)
        and answer.mate(mate) == square
        and answer.owner(mate) == answer.owner(square)
        and not plan.taken.holds(mate)
    }
  } by {
    squares_pair_up(answer, square)
  }
}

proof fn flood_keeps_piece<B: Bitboard>(
  overlays: Overlays<B>,
  answer: Answer,
  plan: Plan<B>,
  at: Int,
  anchor: Int,
  joined: B,
) {
  require plan.fits(overlays, answer), 0 <= at < plan.slots.size

  spec slot = plan.slots[at]

  require slot.own.holds(anchor),
    every square: Int {
      if slot.own.holds(square) { anchor <= square }
    }

  require joined.holds(anchor), overlays.has_spread(joined, slot.reach, overlays.nothing)

  claim every square in 0..overlays.area {
    if answer.owner(square) == slot.piece(answer) { joined.holds(square) }
  }

  claim joined.shared_with(joined).size >= plan.min_size

  squares_pair_up(answer, anchor)
  prove slot.own.holds(answer.mate(anchor))
  flood_reaches_piece(overlays, answer, anchor, slot.reach, joined)
  piece_is_large_enough(answer, slot.piece(answer))
  no_more_than(answer.squares(slot.piece(answer), 0), joined.shared_with(joined))
}

spec fn Slot.least_size<B: Bitboard>(self, overlays: Overlays<B>, min_size: Int) -> Int {
  max(min_size, @own.shared_with(overlays.first).size)
}

spec fn Plan.leaves_room<B: Bitboard>(self, overlays: Overlays<B>) -> Bool {
  (every slot in @slots { slot.reach.shared_with(overlays.first).size >= @min_size })
    and @spare * @min_size + @slots.sum(slot => slot.least_size(overlays, @min_size))
      <= overlays.area
}

proof fn pieces_leave_room<B: Bitboard>(overlays: Overlays<B>, answer: Answer, plan: Plan<B>) {
  require plan.fits(overlays, answer)
  claim plan.leaves_room(overlays)

  prove every slot in plan.slots {
    slot.least_size(overlays, plan.min_size)
      <= answer.size(slot.piece(answer))
      <= slot.reach.shared_with(overlays.first).size
  } by {
    piece_is_large_enough(answer, slot.piece(answer))
    no_more_than(slot.own.shared_with(overlays.first), answer.squares(slot.piece(answer), 0))
    no_more_than(answer.squares(slot.piece(answer), 0), slot.reach.shared_with(overlays.first))
  }

  there_is_room(
    answer,
    plan.pieces(answer),
    plan.slots.map(slot => slot.least_size(overlays, plan.min_size)),
    plan.min_size,
  )
}
