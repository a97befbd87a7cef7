part of plan

spec fn has_mates<n>(grid: Grid<n>, answer: Answer, squares: Board<n>) -> Bool {
  opaque

  every square: Int {
    if squares.holds(square) { squares.holds(grid.mate(answer, square)) }
  }
}

spec fn has_seed<n>(slots: [Slot<n>], square: Int) -> Bool {
  any slot in slots { slot.seed[0] == square or slot.seed[1] == square }
}

spec fn Slot.is_without<n>(self, before: Slot<n>, grid: Grid<n>, lost: Board<n>) -> Bool {
  self == Slot { ..before, reach: @reach, may_be_split: @may_be_split } and every square: Int {
    @reach.holds(square)
      == (before.reach.holds(square)
        and not lost.holds(square)
        and not lost.holds(grid.across(@move, square)))
  }
}

// `lost` is what's taken, with the partners of all but the later slots' seeds.
spec fn Plan.loses<n>(
  self,
  grid: Grid<n>,
  move: RingMove,
  slot_count: Int,
  lost: Board<n>,
) -> Bool {
  require 0 <= slot_count <= @storage.size

  every square: Int {
    partner = grid.across(move, square)
    lost.holds(square)
      == (@taken.holds(square)
        or (grid.all.holds(square)
          and (@given.holds(partner) or has_seed(@storage[..slot_count], partner))))
  }
}

spec fn Plan.is_sound<n>(self, grid: Grid<n>) -> Bool {
  grid.all.includes(@given) and @taken.includes(@given) and every slot in @filled() {
    grid.is_true(slot.move)
      and grid.all.includes(slot.reach)
      and grid.all.holds(slot.seed[0])
      and grid.all.holds(slot.seed[1])
      and slot.seed[0] < 64 * n <= slot.seed[1]
  }
}

proof fn fitting_plan_is_sound<n>(
  grid: Grid<n>,
  patches: Patches<n>,
  answer: Answer,
  plan: Plan<n>,
) {
  require plan.fits(grid, patches, answer)
  claim plan.is_sound(grid)

  unfold plan.fits(grid, patches, answer)
}

proof fn slot_may_lose<n>(
  grid: Grid<n>,
  patches: Patches<n>,
  answer: Answer,
  before: Slot<n>,
  after: Slot<n>,
  lost: Board<n>,
) {
  require patches.is_for(grid, answer),
    before.reaches_piece(grid, patches, answer),
    after.is_without(before, grid, lost)
  require every square: Int {
    if lost.holds(square) { grid.owner(answer, square) != before.piece(grid, answer) }
  }

  claim after.reaches_piece(grid, patches, answer)
}

proof fn follower_fits<n>(
  grid: Grid<n>,
  patches: Patches<n>,
  answer: Answer,
  parent: Plan<n>,
  plan: Plan<n>,
  square: Int,
) {
  require plan.used == parent.used + 1,
    plan.used <= plan.storage.size,
    plan.storage.size == parent.storage.size

  spec slot = plan.storage[parent.used]
  spec mate = grid.mate(answer, square)

  require parent.leads_to(grid, patches, answer, slot.patch, square)
  require plan.given == parent.given, plan.min_size == parent.min_size
  require slot.seed[0] == min(square, mate),
    slot.seed[1] == max(square, mate),
    slot.move == patches.moves[slot.patch]
  require every other: Int { slot.own.holds(other) == (other == square or other == mate) }
  require every other: Int {
    plan.taken.holds(other) == (parent.taken.holds(other) or slot.own.holds(other))
  }

  require every i in 0..parent.used {
    plan.storage[i].is_without(parent.storage[i], grid, slot.own)
  }

  require slot.is_without(Slot { ..slot, reach: patches.squares[slot.patch] }, grid, parent.taken)

  claim plan.fits(grid, patches, answer)

  unfold parent.fits(grid, patches, answer)
  spots_pair_up(grid, answer, square)
  prove every i in 0..parent.used { plan.storage[i].reaches_piece(grid, patches, answer) } by {
    slot_may_lose(grid, patches, answer, parent.storage[i], plan.storage[i], slot.own)
  }

  slot_may_lose(
    grid,
    patches,
    answer,
    Slot { ..slot, reach: patches.squares[slot.patch] },
    slot,
    parent.taken,
  )
  prove has_mates(grid, answer, plan.taken)
  prove every i, earlier in parent.filled() { plan.filled()[i].seed == earlier.seed }
  prove plan.filled()[parent.used].piece(grid, answer) == grid.owner(answer, square)
  prove every other: Int {
    has_seed(plan.filled(), other) == (has_seed(parent.filled(), other) or slot.own.holds(other))
  }
}

// A slot may lose squares that aren't its piece's, along with their partners.
proof fn losing_still_fits<n>(
  grid: Grid<n>,
  patches: Patches<n>,
  before: Plan<n>,
  after: Plan<n>,
  at: Int,
  lost: Board<n>,
) {
  require 0 <= at < min(before.used, before.storage.size), after.storage.size == before.storage.size
  require after == Plan { ..before, storage: after.storage },
    every i, slot in after.storage { i == at or slot == before.storage[i] }
  require every answer: Answer {
    if before.fits(grid, patches, answer) {
      after.storage[at].is_without(before.storage[at], grid, lost)
    }
  }

  claim every answer: Answer {
    if before.fits(grid, patches, answer) and every square: Int {
      if lost.holds(square) {
        grid.owner(answer, square) != before.storage[at].piece(grid, answer)
      }
    } {
      after.fits(grid, patches, answer)
    }
  } by {
    unfold before.fits(grid, patches, answer)
    slot_may_lose(grid, patches, answer, before.storage[at], after.storage[at], lost)
  }
}

spec fn Plan.may_claim<n>(self, grid: Grid<n>, answer: Answer, at: Int, squares: Board<n>) -> Bool {
  @filled().get(at) is some(slot) and every square: Int {
    if squares.holds(square) {
      grid.owner(answer, square) == slot.piece(grid, answer) and not @taken.holds(square)
    }
  }
}

proof fn partners_may_be_claimed<n>(
  grid: Grid<n>,
  patches: Patches<n>,
  plan: Plan<n>,
  at: Int,
  squares: Board<n>,
  pairs: Board<n>,
) {
  require every answer: Answer {
    every square: Int {
      if plan.fits(grid, patches, answer) and plan.may_claim(grid, answer, at, squares) {
        pairs.holds(square)
          == (squares.holds(square)
            or (grid.all.holds(square)
              and squares.holds(grid.across(plan.storage[at].move, square))))
      }
    }
  }

  claim every answer: Answer {
    if plan.fits(grid, patches, answer) and plan.may_claim(grid, answer, at, squares) {
      plan.may_claim(grid, answer, at, pairs) and has_mates(grid, answer, pairs)
    }
  } by {
    slot = plan.storage[at]
    prove grid.follows(slot.move, answer, slot.piece(grid, answer))
      and slot.piece(grid, answer) >= 0
      and has_mates(grid, answer, plan.taken)
  }
}

// Each slot from this one on may claim all of the squares that it can reach.
spec fn Plan.are_forced<n>(
  self,
  grid: Grid<n>,
  answer: Answer,
  squares: Board<n>,
  from: Int,
) -> Bool {
  every at, slot in @filled() {
    every square: Int {
      if at >= from and squares.holds(square) and slot.reach.holds(square) {
        grid.owner(answer, square) == slot.piece(grid, answer) and not @taken.holds(square)
      }
    }
  }
}

pub spec fn Cover.is_of<n>(self, slots: [Slot<n>]) -> Bool {
  (every slot in slots { @once.includes(slot.reach) }) and every j in 0..slots.size {
    every i in 0..j {
      every square: Int {
        if slots[i].reach.holds(square) and slots[j].reach.holds(square) { @twice.holds(square) }
      }
    }
  }
}

// Every square is within reach, and one that's uncontested is in the piece of the slot that has it.
spec fn Plan.is_guided_by<n>(self, grid: Grid<n>, cover: Cover<n>, answer: Answer) -> Bool {
  cover.once.includes(grid.all) and every slot in @filled() {
    every square: Int {
      if slot.reach.holds(square) and not cover.twice.holds(square) {
        grid.owner(answer, square) == slot.piece(grid, answer)
      }
    }
  }
}

pub proof fn pieces_are_distinct<n>(
  grid: Grid<n>,
  patches: Patches<n>,
  answer: Answer,
  plan: Plan<n>,
) {
  require plan.fits(grid, patches, answer)

  spec pieces = plan.pieces(grid, answer)
  claim is_distinct(pieces) and pieces.size + plan.spare() == answer.tiles.size
  claim every piece in pieces { 0 <= piece < answer.tiles.size }
}

pub proof fn squares_have_slots<n>(
  grid: Grid<n>,
  patches: Patches<n>,
  answer: Answer,
  plan: Plan<n>,
) {
  require plan.fits(grid, patches, answer), plan.spare() == 0
  claim every square: Int { not plan.is_for_a_spare(grid, answer, square) }

  pigeonhole_in_range(plan.pieces(grid, answer), piece => piece, 0, answer.tiles.size)
  prove every square: Int {
    if grid.all.holds(square) { plan.pieces(grid, answer).has(grid.owner(answer, square)) }
  }
}

proof fn every_piece_has_a_slot<n>(
  grid: Grid<n>,
  patches: Patches<n>,
  answer: Answer,
  plan: Plan<n>,
  cover: Cover<n>,
) {
  require plan.fits(grid, patches, answer), plan.spare() == 0, cover.is_of(plan.filled())
  claim plan.is_guided_by(grid, cover, answer)

  squares_have_slots(grid, patches, answer, plan)
}

proof fn flood_keeps_piece<n>(
  grid: Grid<n>,
  patches: Patches<n>,
  answer: Answer,
  plan: Plan<n>,
  at: Int,
  joined: Half<n>,
) {
  require plan.fits(grid, patches, answer), 0 <= at < plan.used

  spec slot = plan.storage[at]

  require grid.is_closed(joined, slot.reach.half(0)),
    any square: Int { joined.holds(square) and slot.own.holds(square) }

  claim grid.has_piece(joined, answer, slot.piece(grid, answer))
    and joined.members().size >= plan.min_size

  start = joined.members().first_where(square => slot.own.holds(square)) else -1
  flood_reaches_piece(grid, answer, start, slot.reach.half(0), joined)
  half_has_piece(grid, answer, joined, slot.piece(grid, answer))
}

spec fn Slot.least_size<n>(self, min_size: Int) -> Int {
  max(min_size, @own.half(0).members().size)
}

proof fn pieces_leave_room<n>(grid: Grid<n>, patches: Patches<n>, answer: Answer, plan: Plan<n>) {
  require plan.fits(grid, patches, answer)
  claim every slot in plan.filled() { slot.reach.half(0).members().size >= plan.min_size }
  claim (plan.storage.size - plan.used) * plan.min_size
      + plan.filled().sum(slot => slot.least_size(plan.min_size))
    <= grid.area

  prove every slot in plan.filled() {
    slot.least_size(plan.min_size)
      <= answer.size(slot.piece(grid, answer))
      <= slot.reach.half(0).members().size
  } by {
    half_has_piece(grid, answer, slot.reach.half(0), slot.piece(grid, answer))
    piece_has_half(grid, answer, slot.own.half(0), 0, slot.piece(grid, answer))
  }

  there_is_room(
    answer,
    plan.pieces(grid, answer),
    plan.filled().map(slot => slot.least_size(plan.min_size)),
    plan.min_size,
  )
  prove grid.area == answer.area()
}
