// A cut that's partly decided. It narrows down just as in ../plan.stet, and spends the same budget.
//
// But here a square leaves every other slot's reach as soon as it's taken.
part proofs/plan

import ../answer { Answer, there_is_room }
import ../counting { is_distinct }
import ../budget { Budget }
import ./board { Board, Half }
import ./grid {
  Grid, RingMove, Spot, flood_reaches_piece, half_has_piece, piece_has_half, spots_pair_up,
}
import ./patches { PatchId, Patches, is_paired }

// `seed` is the pair of squares that the slot began with, in the first silhouette and the second.
pub type Slot<n> {
  pub readonly own: Board<n>,
  pub readonly reach: Board<n>,
  pub readonly move: RingMove,
  pub readonly patch: PatchId,
  seed: [Spot; 2],
  may_be_split: Bool,
}

// `storage` has a slot for every piece, so that one plan can be reused for each choice in turn.
pub type Plan<n> {
  storage: List<Slot<n>>,
  pub readonly used: Size,
  pub readonly taken: Board<n>,
  given: Board<n>,  // The taken squares that aren't seeds.
  pub readonly min_size: Int,
}

// The squares that at least one slot can reach, and those that at least two can.
pub data Cover<n> { once: Board<n>, twice: Board<n> }

pub fn Plan.new<n>(piece_count: Size, min_size: Int) -> Plan<n> {
  claim result.is_new() and result.spare() == piece_count and result.min_size == min_size

  nothing = Board.empty<n>()
  move = RingMove { shifts: [0, 0], way: 0 }
  unused = Slot { own: nothing, reach: nothing, move, patch: 0, seed: [0, 0], may_be_split: false }
  Plan {
    storage: List.filled(piece_count, unused),
    used: 0,
    taken: nothing,
    given: nothing,
    min_size,
  }
}

pub inline fn Plan.slots<n>(self) -> [Slot<n>] { @storage[..@used] }
pub inline fn Plan.spare<n>(self) -> Int { @storage.size - @used }

// The plan has to be settled again afterward.
pub inline fn Plan.require_size<n>(edit self, size: Int) { @min_size = max(@min_size, size) }

// Makes this plan into `parent` with one more slot, which lies in a patch and has one of its
// squares. Like `give`, it returns false if the square or its partner is taken.
pub inline fn Plan.follow<n>(
  edit self,
  grid: Grid<n>,
  patches: Patches<n>,
  parent: Plan<n>,
  patch: Int,
  square: Int,
) -> Bool {
  require @storage.size == parent.storage.size
  claim if result { @used == parent.used + 1 and @used <= @storage.size }
  claim every answer: Answer {
    if parent.leads_to(grid, patches, answer, patch, square) {
      result and @fits(grid, patches, answer)
    }
  }

  (squares, move) = (patches.squares[patch], patches.moves[patch])
  partner = grid.partner(move, square)
  (a, b) = (min(square, partner), max(square, partner))
  own = grid.only(a).plus(grid.only(b))
  prove every answer: Answer {
    if parent.leads_to(grid, patches, answer, patch, square) {
      partner == grid.mate(answer, square)
        and not parent.taken.holds(square)
        and not parent.taken.holds(partner)
    }
  }

  if parent.taken.meets(own) { return false }

  spec is_sound = parent.is_sound(grid)
    and grid.is_true(move)
    and grid.all.holds(a)
    and grid.all.holds(b)
    and a < 64 * n <= b
  prove every answer: Answer {
    if parent.leads_to(grid, patches, answer, patch, square) { is_sound }
  } by {
    fitting_plan_is_sound(grid, patches, answer, parent)
  }

  var lost = copy parent.taken
  if not parent.given.is_empty() { lost = lost.plus(grid.with_partners(move, parent.given)) }
  edit slots = @storage[..parent.used + 1]
  for at, slot in parent.slots() {
    invariant if is_sound { parent.loses(grid, move, at, lost) }
    invariant if is_sound {
      every i in 0..at { slots[i].is_without(parent.storage[i], grid, own) }
    }

    lost = lost.plus(partners_of(grid, move, slot.seed[0], slot.seed[1]))
    slots[at] = slot
    slots[at].lose(own.plus(partners_of(grid, slot.move, a, b)))
  }

  slots[parent.used] = Slot {
    own,
    reach: squares.without(lost),
    move,
    patch: u16(patch),
    seed: [u16(a), u16(b)],
    may_be_split: squares.meets(lost),
  }

  (@used, @taken, @given) = (parent.used + 1, parent.taken.plus(own), parent.given)
  @min_size = parent.min_size
  prove every answer: Answer {
    if parent.leads_to(grid, patches, answer, patch, square) { @fits(grid, patches, answer) }
  } by {
    follower_fits(grid, patches, answer, parent, self, square)
  }

  true
}

// The square has to be within the slot's reach. If this returns false, the plan is of no more use.
pub fn Plan.give<n>(edit self, grid: Grid<n>, patches: Patches<n>, at: Int, square: Int) -> Bool {
  claim every answer: Answer {
    if (old self).fits(grid, patches, answer)
        and (old self).pieces(grid, answer).get(at) == grid.owner(answer, square)
        and not (old @taken).holds(square) {
      result and @fits(grid, patches, answer)
    }
  }

  single = grid.only(square)
  pair = grid.with_partners(@storage[at].move, single)
  proof partners_may_be_claimed(grid, patches, self, at, single, pair)
  is_free = @claim_for(grid, patches, at, pair)
  @drop_taken(grid, patches)
  is_free
}

// The square has to be within the slot's reach, and not yet its own.
pub fn Plan.deny<n>(edit self, grid: Grid<n>, patches: Patches<n>, at: Int, square: Int) {
  claim every answer: Answer {
    if (old self).fits(grid, patches, answer)
        and 0 <= at < @used
        and grid.all.holds(square)
        and (old self).pieces(grid, answer).get(at) != grid.owner(answer, square) {
      @fits(grid, patches, answer)
    }
  }

  edit slot = @storage[at]
  lost = grid.only(square)
  slot.lose(grid.with_partners(slot.move, lost))
  proof if at < @used { losing_still_fits(grid, patches, old self, self, at, lost) }
}

pub inline fn Plan.cover<n>(self) -> Cover<n> {
  claim result.is_of(@filled())

  var once = Board.empty<n>(), twice = Board.empty<n>()
  for slot in @slots() {
    twice = twice.plus(slot.reach.within(once))
    once = once.plus(slot.reach)
  }

  Cover { once, twice }
}

// Applies the rules until none has more to say. Returns false if the plan can't be finished.
pub simd fn Plan.settle<n>(
  edit self,
  grid: Grid<n>,
  patches: Patches<n>,
  edit budget: Budget,
) -> Bool {
  claim every answer: Answer {
    if (old self).fits(grid, patches, answer) { result and @fits(grid, patches, answer) }
  }

  claim budget.spent >= old budget.spent

  loop {
    invariant every answer: Answer {
      if (old self).fits(grid, patches, answer) { @fits(grid, patches, answer) }
    }

    budget.spend(@used)
    if @spare() == 0 {
      cover = @cover()
      prove every answer: Answer {
        if @fits(grid, patches, answer) { @is_guided_by(grid, cover, answer) }
      } by {
        every_piece_has_a_slot(grid, patches, answer, self, cover)
      }

      if not cover.once.has_all(grid.all) { return false }
      uncontested = cover.once.without(cover.twice).without(@taken)
      if not uncontested.is_empty() {
        if not @give_uncontested(grid, patches, uncontested) { return false }
        continue
      }
    }

    match @drop_cut_off(grid, patches, edit budget) {
      :broken => return false
      :changed => {}
      :unchanged => return @has_room(grid, patches)
    }
  }
}

// Where a move lays square a of the first silhouette and square b of the second, if anywhere.
inline fn partners_of<n>(grid: Grid<n>, move: RingMove, a: Int, b: Int) -> Board<n> {
  claim every square: Int {
    partner = grid.across(move, square)
    if grid.is_true(move) and grid.all.holds(a) and grid.all.holds(b) and a < 64 * n <= b {
      result.holds(square) == (grid.all.holds(square) and (partner == a or partner == b))
    }
  }

  grid.only(grid.partner_from(move, 0, a)).plus(grid.only(grid.partner_from(move, 1, b)))
}

inline fn Slot.lose<n>(edit self, squares: Board<n>) {
  @may_be_split |= @reach.meets(squares)
  @reach = @reach.without(squares)
}

inline fn Plan.claim_for<n>(
  edit self,
  grid: Grid<n>,
  patches: Patches<n>,
  at: Int,
  squares: Board<n>,
) -> Bool {
  claim every answer: Answer {
    if (old self).fits(grid, patches, answer)
        and (old self).may_claim(grid, answer, at, squares)
        and has_mates(grid, answer, squares) {
      result and @fits(grid, patches, answer)
    }
  }

  claim every i, slot in @storage { slot == Slot { ..(old @storage)[i], own: slot.own } }
  claim every square: Int {
    if @taken.holds(square) { (old @taken).holds(square) or squares.holds(square) }
  }

  if @taken.meets(squares) { return false }
  @storage[at].own = @storage[at].own.plus(squares)
  (@taken, @given) = (@taken.plus(squares), @given.plus(squares))
  true
}

inline fn Plan.drop_taken<n>(edit self, grid: Grid<n>, patches: Patches<n>) {
  claim every answer: Answer {
    if (old self).fits(grid, patches, answer) { @fits(grid, patches, answer) }
  }

  for at in 0..@used {
    spec before = self
    edit slot = @storage[at]
    lost = slot.reach.within(@taken).without(slot.own)
    slot.lose(lost.plus(patches.mirror(grid, slot.patch, lost)))
    proof losing_still_fits(grid, patches, before, self, at, lost)
  }
}

simd fn Plan.give_uncontested<n>(
  edit self,
  grid: Grid<n>,
  patches: Patches<n>,
  squares: Board<n>,
) -> Bool {
  claim every answer: Answer {
    if (old self).fits(grid, patches, answer) and (old self).are_forced(grid, answer, squares, 0) {
      result and @fits(grid, patches, answer)
    }
  }

  for at in 0..@used {
    invariant every answer: Answer {
      if (old self).fits(grid, patches, answer)
          and (old self).are_forced(grid, answer, squares, 0) {
        @fits(grid, patches, answer) and @are_forced(grid, answer, squares, at)
      }
    }

    gained = squares.within(@storage[at].reach)
    pairs = gained.plus(patches.mirror(grid, @storage[at].patch, gained))
    proof partners_may_be_claimed(grid, patches, self, at, gained, pairs)
    if not @claim_for(grid, patches, at, pairs) { return false }
  }

  @drop_taken(grid, patches)
  true
}

type Progress = broken | changed | unchanged

inline fn Plan.drop_cut_off<n>(
  edit self,
  grid: Grid<n>,
  patches: Patches<n>,
  edit budget: Budget,
) -> Progress {
  claim every answer: Answer {
    if (old self).fits(grid, patches, answer) {
      result is not :broken and @fits(grid, patches, answer)
    }
  }

  claim budget.spent >= old budget.spent

  var progress = Progress.unchanged
  for at in 0..@used {
    invariant every answer: Answer {
      if (old self).fits(grid, patches, answer) { @fits(grid, patches, answer) }
    }

    spec before = self
    edit slot = @storage[at]
    if not slot.may_be_split { continue }
    budget.spend(1)
    slot.may_be_split = false
    (own, reach) = (slot.own.half(0), slot.reach.half(0))
    var joined = grid.flood_from_top(reach)
    if joined.within(own.lowest()).is_empty() { joined = grid.flood(0, own.lowest(), reach) }
    cut_off = reach.without(joined)
    prove every answer: Answer {
      if (old self).fits(grid, patches, answer) {
        grid.has_piece(joined, answer, before.storage[at].piece(grid, answer))
          and joined.members().size >= @min_size
      }
    } by {
      flood_keeps_piece(grid, patches, answer, before, at, joined)
    }

    if joined.count() < @min_size { return :broken }
    if cut_off.is_empty() { continue }
    if not cut_off.within(own).is_empty() { return :broken }
    lost = Board.of(cut_off, Half.empty<n>())
    slot.reach = slot.reach.without(lost).without(patches.mirror(grid, slot.patch, lost))
    proof losing_still_fits(grid, patches, before, self, at, lost)
    progress = :changed
  }

  progress
}

inline fn Plan.has_room<n>(self, grid: Grid<n>, patches: Patches<n>) -> Bool {
  claim every answer: Answer {
    if @fits(grid, patches, answer) { result }
  } by {
    pieces_leave_room(grid, patches, answer, self)
  }

  var needed = @spare() * @min_size
  for at, slot in @slots() {
    invariant needed
      == (@storage.size - @used) * @min_size
        + @storage[..at].sum(done => done.least_size(@min_size))

    if slot.reach.half(0).count() < @min_size { return false }
    needed += max(@min_size, slot.own.half(0).count())
  }

  needed <= grid.area
}

pub spec fn Plan.fits<n>(self, grid: Grid<n>, patches: Patches<n>, answer: Answer) -> Bool {
  opaque

  claim if result {
    patches.is_for(grid, answer) and @min_size <= answer.puzzle.min_size and @used <= @storage.size
  }

  slots = @filled()
  patches.is_for(grid, answer)
    and @min_size <= answer.puzzle.min_size
    and @used <= @storage.size
    and @storage.size == answer.tiles.size
    and (every j in 0..@used {
      every i in 0..j {
        @storage[i].piece(grid, answer) != @storage[j].piece(grid, answer)
      }
    })
    and (every slot in slots { slot.reaches_piece(grid, patches, answer) })
    and (every slot in slots {
      every square: Int {
        slot.own.holds(square)
          == (@taken.holds(square) and grid.owner(answer, square) == slot.piece(grid, answer))
      }
    })
    and (every square: Int {
      if @taken.holds(square) {
        any slot in slots { slot.piece(grid, answer) == grid.owner(answer, square) }
      }
    })
    and (every square: Int {
      @taken.holds(square) == (@given.holds(square) or has_seed(slots, square))
    })
    and has_mates(grid, answer, @taken)
}

// The plan fits, and so would one more slot in this patch, with this square.
pub spec fn Plan.leads_to<n>(
  self,
  grid: Grid<n>,
  patches: Patches<n>,
  answer: Answer,
  patch: Int,
  square: Int,
) -> Bool {
  @fits(grid, patches, answer)
    and @is_for_a_spare(grid, answer, square)
    and patch == patches.patch_for(grid, answer, grid.owner(answer, square))
}

pub spec fn Plan.is_for_a_spare<n>(self, grid: Grid<n>, answer: Answer, square: Int) -> Bool {
  grid.all.holds(square)
    and every slot in @filled() { slot.piece(grid, answer) != grid.owner(answer, square) }
}

pub spec fn Plan.is_new<n>(self) -> Bool {
  @used == 0 and every square: Int { not @taken.holds(square) and not @given.holds(square) }
}

// The same as `slots`, for claims.
pub spec fn Plan.filled<n>(self) -> [Slot<n>] { @storage[..min(@used, @storage.size)] }

pub spec fn Slot.piece<n>(self, grid: Grid<n>, answer: Answer) -> Int {
  grid.owner(answer, @seed[0])
}

pub spec fn Plan.pieces<n>(self, grid: Grid<n>, answer: Answer) -> [Int] {
  @filled().map(slot => slot.piece(grid, answer))
}

pub spec fn Slot.reaches_piece<n>(
  self,
  grid: Grid<n>,
  patches: Patches<n>,
  answer: Answer,
) -> Bool {
  piece = @piece(grid, answer)
  piece >= 0
    and @seed[0] < 64 * n <= @seed[1]
    and @patch == patches.patch_for(grid, answer, piece)
    and patches.moves.get(@patch) == @move
    and patches.squares.get(@patch) is some(squares)
    and squares.includes(@reach)
    and is_paired(grid, @move, @reach)
    and every square: Int {
      if grid.owner(answer, square) == piece { @reach.holds(square) }
    }
}
