// A cut that's partly decided. It narrows down just as in ../plan.stet, and spends the same budget.
//
// But here a square leaves every other slot's reach as soon as it's taken.
import ../budget { Budget }
import ./board { Board, Half }
import ./grid { Grid, Move, Spot }
import ./patches { PatchId, Patches }

// `seed` is the pair of squares that the slot began with, in the first silhouette and the second.
pub type Slot<n> {
  pub readonly own: Board<n>,
  pub readonly reach: Board<n>,
  pub readonly move: Move,
  pub readonly patch: PatchId,
  seed: [Spot; 2],
  may_be_split: Bool,
}

// The list has room for every piece, so that one plan can be reused for each choice in turn.
pub type Plan<n> {
  room: List<Slot<n>>,
  pub readonly used: Int,
  pub readonly taken: Board<n>,
  given: Board<n>,  // The taken squares that aren't seeds.
  pub readonly min_size: Int,
}

// The squares that at least one slot can reach, and those that at least two can.
pub data Cover<n> { once: Board<n>, twice: Board<n> }

pub fn Plan.new<n>(piece_count: Int, min_size: Int) -> Plan<n> {
  nothing = Board.empty<n>()
  move = Move { shifts: [0, 0], way: 0 }
  unused = Slot { own: nothing, reach: nothing, move, patch: 0, seed: [0, 0], may_be_split: false }
  Plan { room: List.filled(piece_count, unused), used: 0, taken: nothing, given: nothing, min_size }
}

pub inline fn Plan.slots<n>(self) -> [Slot<n>] { @room[..@used] }
pub inline fn Plan.spare<n>(self) -> Int { @room.size - @used }

// The plan has to be settled again afterward.
pub inline fn Plan.require_size<n>(edit self, size: Int) { @min_size = max(@min_size, size) }

// Makes this plan into `parent` with one more slot, which lies in a patch and has one of its
// squares. Like `give`, it returns false if the square or its partner is taken.
pub inline fn Plan.follow<n>(
  edit self,
  grid: Grid<n>,
  patches: Patches<n>,
  parent: Plan<n>,
  patch: Int,
  square: Int,
) -> Bool {
  (squares, move) = (patches.squares[patch], patches.moves[patch])
  partner = grid.partner(move, square)
  (a, b) = (min(square, partner), max(square, partner))
  own = grid.only(a).plus(grid.only(b))
  if parent.taken.meets(own) { return false }

  var lost = copy parent.taken
  if not parent.given.is_empty() { lost = lost.plus(grid.with_partners(move, parent.given)) }
  edit slots = @room[..parent.used + 1]
  for at, slot in parent.slots() {
    lost = lost.plus(partners_of(grid, move, slot.seed[0], slot.seed[1]))
    slots[at] = slot
    slots[at].lose(own.plus(partners_of(grid, slot.move, a, b)))
  }

  slots[parent.used] = Slot {
    own,
    reach: squares.without(lost),
    move,
    patch: u16(patch),
    seed: [u16(a), u16(b)],
    may_be_split: squares.meets(lost),
  }

  (@used, @taken, @given) = (parent.used + 1, parent.taken.plus(own), parent.given)
  @min_size = parent.min_size
  true
}

// The square has to be within the slot's reach. If this returns false, the plan is of no more use.
pub fn Plan.give<n>(edit self, grid: Grid<n>, patches: Patches<n>, at: Int, square: Int) -> Bool {
  is_free = @claim_for(at, grid.with_partners(@room[at].move, grid.only(square)))
  @drop_taken(grid, patches)
  is_free
}

// The square has to be within the slot's reach, and not yet its own.
pub fn Plan.deny<n>(edit self, grid: Grid<n>, at: Int, square: Int) {
  edit slot = @room[at]
  slot.lose(grid.with_partners(slot.move, grid.only(square)))
}

pub inline fn Plan.cover<n>(self) -> Cover<n> {
  var once = Board.empty<n>(), twice = Board.empty<n>()
  for slot in @slots() {
    twice = twice.plus(slot.reach.within(once))
    once = once.plus(slot.reach)
  }

  Cover { once, twice }
}

// Applies the rules until none has more to say. Returns false if the plan can't be finished.
pub simd fn Plan.settle<n>(
  edit self,
  grid: Grid<n>,
  patches: Patches<n>,
  edit budget: Budget,
) -> Bool {
  loop {
    budget.spend(@used)
    if @spare() == 0 {
      cover = @cover()
      if not cover.once.has_all(grid.all) { return false }
      uncontested = cover.once.without(cover.twice).without(@taken)
      if not uncontested.is_empty() {
        if not @give_uncontested(grid, patches, uncontested) { return false }
        continue
      }
    }

    match @drop_cut_off(grid, patches, edit budget) {
      :broken => return false
      :changed => {}
      :unchanged => return @has_room(grid)
    }
  }
}

// Where a move lays square a of the first silhouette and square b of the second, if anywhere.
inline fn partners_of<n>(grid: Grid<n>, move: Move, a: Int, b: Int) -> Board<n> {
  grid.only(grid.partner_from(move, 0, a)).plus(grid.only(grid.partner_from(move, 1, b)))
}

inline fn Slot.lose<n>(edit self, squares: Board<n>) {
  @may_be_split |= @reach.meets(squares)
  @reach = @reach.without(squares)
}

inline fn Plan.claim_for<n>(edit self, at: Int, squares: Board<n>) -> Bool {
  if @taken.meets(squares) { return false }
  @room[at].own = @room[at].own.plus(squares)
  (@taken, @given) = (@taken.plus(squares), @given.plus(squares))
  true
}

inline fn Plan.drop_taken<n>(edit self, grid: Grid<n>, patches: Patches<n>) {
  for edit slot in @room[..@used] {
    lost = slot.reach.within(@taken).without(slot.own)
    slot.lose(lost.plus(patches.mirror(grid, slot.patch, lost)))
  }
}

simd fn Plan.give_uncontested<n>(
  edit self,
  grid: Grid<n>,
  patches: Patches<n>,
  squares: Board<n>,
) -> Bool {
  for at in 0..@used {
    gained = squares.within(@room[at].reach)
    if not @claim_for(at, gained.plus(patches.mirror(grid, @room[at].patch, gained))) {
      return false
    }
  }

  @drop_taken(grid, patches)
  true
}

type Progress = broken | changed | unchanged

inline fn Plan.drop_cut_off<n>(
  edit self,
  grid: Grid<n>,
  patches: Patches<n>,
  edit budget: Budget,
) -> Progress {
  var progress = Progress.unchanged
  for edit slot in @room[..@used] {
    if not slot.may_be_split { continue }
    budget.spend(1)
    slot.may_be_split = false
    (own, reach) = (slot.own.half(0), slot.reach.half(0))
    var joined = grid.flood_from_top(reach)
    if joined.within(own.lowest()).is_empty() { joined = grid.flood(0, own.lowest(), reach) }
    cut_off = reach.without(joined)
    if joined.count() < @min_size { return :broken }
    if cut_off.is_empty() { continue }
    if not cut_off.within(own).is_empty() { return :broken }
    lost = Board.of(cut_off, Half.empty<n>())
    slot.reach = slot.reach.without(lost).without(patches.mirror(grid, slot.patch, lost))
    progress = :changed
  }

  progress
}

inline fn Plan.has_room<n>(self, grid: Grid<n>) -> Bool {
  var needed = @spare() * @min_size
  for slot in @slots() {
    if slot.reach.half(0).count() < @min_size { return false }
    needed += max(@min_size, slot.own.half(0).count())
  }

  needed <= grid.area
}
