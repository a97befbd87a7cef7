// A cut that's partly decided, and the rules that narrow it down without losing any way to finish.
//
// A plan *fits* an answer if it can still be finished that way. Each step claims to keep that so.
part proofs/plan

import ./answer { Answer, piece_is_large_enough, squares_pair_up, there_is_room }
import ./counting { is_distinct, no_more_than }
import ./bitboard { Bitboard }
import ./budget { Budget }
import ./overlays { Overlays, flood_reaches_piece, has_piece }

// A prospective piece. It surely has the squares in `own`, which is never empty, and can't have any
// outside `reach`. Both hold the partners of their squares.
pub type Slot<B> {
  pub readonly patch: Int,
  pub readonly own: B,
  pub readonly reach: B,
  may_be_split: Bool,    // The reach has lost squares since it was last flooded.
  seed: ProofOnly<Int>,  // The square that it began with.
}

// `spare` pieces have no move yet. `taken` is all that the slots own.
pub type Plan<B> {
  pub readonly slots: List<Slot<B>>,
  pub readonly taken: B,
  pub readonly spare: Int,
  pub readonly min_size: Int,
}

// The squares that at least one slot can reach, and those that at least two can.
pub data Cover<B> { once: B, twice: B }

pub fn empty_plan<B: Bitboard>(overlays: Overlays<B>, piece_count: Int, min_size: Int) -> Plan<B> {
  claim every answer: Answer {
    if overlays.is_for(answer)
        and answer.tiles.size == piece_count
        and min_size <= answer.puzzle.min_size {
      result.fits(overlays, answer) and result.pieces(answer).is_empty()
    }
  }

  Plan { slots: [], taken: overlays.nothing, spare: piece_count, min_size }
}

// Chooses a patch for a spare piece, and gives it its first square. Like `give`, this returns false
// if the square or its partner is taken, and the plan is then of no more use.
pub fn Plan.add<B: Bitboard>(edit self, overlays: Overlays<B>, patch: Int, square: Int) -> Bool {
  require @spare > 0
  claim every answer: Answer {
    if (old self).fits(overlays, answer)
        and overlays.carries(patch, answer, answer.owner(square))
        and not (old self).pieces(answer).has(answer.owner(square)) {
      result and @fits(overlays, answer)
    }
  } by {
    new_slot_fits(overlays, answer, patch, square)
  }

  reach = overlays.patches[patch].squares
  @slots.push(Slot {
    patch,
    own: overlays.nothing,
    reach,
    may_be_split: false,
    seed: proof_only(square),
  })

  @spare -= 1
  @give(overlays, @slots.size - 1, square)
}

// The square has to be within the slot's reach.
pub inline fn Plan.give<B: Bitboard>(
  edit self,
  overlays: Overlays<B>,
  at: Int,
  square: Int,
) -> Bool {
  claim every answer: Answer {
    if (old self).fits(overlays, answer)
        and (old self).pieces(answer).get(at) == answer.owner(square)
        and not (old @taken).holds(square) {
      result and @fits(overlays, answer)
    }
  }

  @claim_for(overlays, at, overlays.only(square))
}

// Gives a slot some squares and their partners.
inline fn Plan.claim_for<B: Bitboard>(
  edit self,
  overlays: Overlays<B>,
  at: Int,
  squares: B,
) -> Bool {
  claim every answer: Answer {
    if (old self).fits(overlays, answer) and (old self).may_claim(answer, at, squares) {
      result and @fits(overlays, answer) and (old self).grows_by(self, answer, at)
    }
  }

  claim every i, slot in @slots {
    slot.reach == (old @slots)[i].reach and slot.seed == (old @slots)[i].seed
  }

  gained = overlays.with_partners(overlays.patches[@slots[at].patch], squares)
  prove every answer: Answer {
    if @fits(overlays, answer) and @may_claim(answer, at, squares) {
      @may_claim(answer, at, gained) and is_paired(gained, answer)
    }
  } by {
    partners_may_be_claimed(overlays, answer, self, at, squares, gained)
  }

  if gained.meets(@taken) { return false }
  @slots[at].own.add_all(gained)
  @taken.add_all(gained)
  true
}

// Takes some squares and their partners out of a slot's reach.
inline fn Slot.lose<B: Bitboard>(edit self, overlays: Overlays<B>, squares: B) {
  claim every answer: Answer {
    if (old self).reaches_piece(overlays, answer) and (old self).may_lose(answer, squares) {
      @reaches_piece(overlays, answer)
    }
  }

  @reach.remove_all(overlays.with_partners(overlays.patches[@patch], squares))
}

// The square has to be within the slot's reach, and not yet its own.
pub fn Plan.deny<B: Bitboard>(edit self, overlays: Overlays<B>, at: Int, square: Int) {
  claim every answer: Answer {
    if (old self).fits(overlays, answer)
        and (old @slots).get(at) is some(slot)
        and slot.reach.holds(square)
        and slot.piece(answer) != answer.owner(square) {
      @fits(overlays, answer)
    }
  }

  edit slot = @slots[at]
  slot.lose(overlays, overlays.only(square))
  slot.may_be_split = true
}

// The plan has to be settled again afterward.
pub fn Plan.require_size(edit self, size: Int) { @min_size = max(@min_size, size) }

pub inline fn Plan.cover<B: Bitboard>(self, overlays: Overlays<B>) -> Cover<B> {
  claim if overlays.is_laid_out() { result.is_of(@slots) }

  var once = copy overlays.nothing, twice = copy overlays.nothing
  for slot in @slots {
    twice.add_all(slot.reach.within(once))
    once.add_all(slot.reach)
  }

  Cover { once, twice }
}

// Applies the rules until none has more to say. Returns false if the plan can't be finished. Floods
// cost the most, so they wait until the other rules are done.
pub fn Plan.settle<B: Bitboard>(edit self, overlays: Overlays<B>, edit budget: Budget) -> Bool {
  claim every answer: Answer {
    if (old self).fits(overlays, answer) { result and @fits(overlays, answer) }
  }

  claim budget.spent >= old budget.spent

  loop {
    invariant every answer: Answer {
      if (old self).fits(overlays, answer) { @fits(overlays, answer) }
    }

    budget.spend(@slots.size)
    @drop_taken(overlays)
    if @spare == 0 {
      cover = @cover(overlays)
      prove every answer: Answer {
        if @fits(overlays, answer) { @is_guided_by(cover, answer) }
      } by {
        every_piece_has_a_slot(overlays, answer, self, cover)
      }

      if not cover.once.has_all(overlays.all) { return false }
      uncontested = overlays.all.without(cover.twice).without(@taken)
      if not uncontested.is_empty() {
        if not @give_uncontested(overlays, uncontested) { return false }
        continue
      }
    }

    match @drop_cut_off(overlays, edit budget) {
      :broken => return false
      :changed => {}
      :unchanged => return @has_room(overlays)
    }
  }
}

// A piece can't have a square that another owns, or that square's partner.
inline fn Plan.drop_taken<B: Bitboard>(edit self, overlays: Overlays<B>) {
  claim every answer: Answer {
    if (old self).fits(overlays, answer) { @fits(overlays, answer) }
  }

  for at in 0..@slots.size {
    edit slot = @slots[at]
    lost = slot.reach.within(@taken).without(slot.own)
    if lost.is_empty() { continue }
    slot.lose(overlays, lost)
    slot.may_be_split = true
  }
}

// When no piece is spare, a square that just one slot can reach belongs to it.
inline fn Plan.give_uncontested<B: Bitboard>(edit self, overlays: Overlays<B>, squares: B) -> Bool {
  claim every answer: Answer {
    if (old self).fits(overlays, answer) and (old self).are_forced(answer, squares, 0) {
      result and @fits(overlays, answer)
    }
  }

  for at in 0..@slots.size {
    invariant every answer: Answer {
      if (old self).fits(overlays, answer) and (old self).are_forced(answer, squares, 0) {
        @fits(overlays, answer) and @are_forced(answer, squares, at)
      }
    }

    if not @claim_for(overlays, at, squares.within(@slots[at].reach)) { return false }
  }

  true
}

type Progress = broken | changed | unchanged

// A piece is connected, so it can only have squares that it can get to from its own.
inline fn Plan.drop_cut_off<B: Bitboard>(
  edit self,
  overlays: Overlays<B>,
  edit budget: Budget,
) -> Progress {
  claim every answer: Answer {
    if (old self).fits(overlays, answer) { result is not :broken and @fits(overlays, answer) }
  }

  claim budget.spent >= old budget.spent

  var progress = Progress.unchanged
  for at in 0..@slots.size {
    invariant every answer: Answer {
      if (old self).fits(overlays, answer) { @fits(overlays, answer) }
    }

    if not @slots[at].may_be_split { continue }
    budget.spend(1)
    anchor = @slots[at].anchor()
    joined = overlays.flood(anchor, @slots[at].reach)
    cut_off = @slots[at].reach.within(overlays.first).without(joined)
    prove every answer: Answer {
      if @fits(overlays, answer) {
        @slots[at].may_lose(answer, cut_off) and joined.shared_with(joined).size >= @min_size
      }
    } by {
      flood_keeps_piece(overlays, answer, self, at, anchor, joined)
    }

    edit slot = @slots[at]
    slot.may_be_split = false
    if cut_off.meets(slot.own) or joined.count() < @min_size { return :broken }
    if cut_off.is_empty() { continue }
    slot.lose(overlays, cut_off)
    progress = :changed
  }

  progress
}

// Are there enough squares for every piece to reach the minimum size?
inline fn Plan.has_room<B: Bitboard>(self, overlays: Overlays<B>) -> Bool {
  claim every answer: Answer {
    if @fits(overlays, answer) { result }
  }

  prove every answer: Answer {
    if @fits(overlays, answer) { @leaves_room(overlays) }
  } by {
    pieces_leave_room(overlays, answer, self)
  }

  var needed = @spare * @min_size
  for at, slot in @slots {
    invariant needed
      == @spare * @min_size + @slots[..at].sum(done => done.least_size(overlays, @min_size))

    if slot.reach.count_within(overlays.first) < @min_size { return false }
    needed += max(@min_size, slot.own.count_within(overlays.first))
  }

  needed <= overlays.area
}

// One of the slot's own squares in the first silhouette.
pub inline fn Slot.anchor<B: Bitboard>(self) -> Int {
  claim @own.holds(result) and every square: Int {
    if @own.holds(square) { result <= square }
  }

  @own.lowest() else panic("a slot owns a square")
}

pub spec fn Plan.fits<B: Bitboard>(self, overlays: Overlays<B>, answer: Answer) -> Bool {
  opaque

  claim if result {
    overlays.is_for(answer) and @min_size <= answer.puzzle.min_size
  }

  overlays.is_for(answer)
    and @min_size <= answer.puzzle.min_size
    and @slots.size + @spare == answer.tiles.size
    and (every j in 0..@slots.size {
      every i in 0..j { @slots[i].piece(answer) != @slots[j].piece(answer) }
    })
    and (every slot in @slots { slot.reaches_piece(overlays, answer) })
    and (every slot in @slots {
      every square: Int {
        slot.own.holds(square)
          == (@taken.holds(square) and answer.owner(square) == slot.piece(answer))
      }
    })
    and (every square: Int {
      if @taken.holds(square) {
        any slot in @slots { slot.piece(answer) == answer.owner(square) }
      }
    })
    and is_paired(@taken, answer)
}

// The answer's piece that a slot stands for.
pub spec fn Slot.piece(self, answer: Answer) -> Int { answer.owner(@seed) }

pub spec fn Plan.pieces(self, answer: Answer) -> [Int] { @slots.map(slot => slot.piece(answer)) }

spec fn Slot.reaches_piece<B: Bitboard>(self, overlays: Overlays<B>, answer: Answer) -> Bool {
  @piece(answer) >= 0
    and overlays.carries(@patch, answer, @piece(answer))
    and overlays.patches[@patch].squares.includes(@reach)
    and every square: Int {
      if answer.owner(square) == @piece(answer) { @reach.holds(square) }
    }
}
