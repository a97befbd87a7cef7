// A cut that's partly decided, and the rules that narrow it down without losing any way to finish.
import ./bitboard { Bitboard }
import ./budget { Budget }
import ./overlays { Overlays }

// A prospective piece. It surely has the squares in `own`, which is never empty, and can't have any
// outside `reach`. Both hold the partners of their squares.
pub type Slot<B> {
  pub readonly patch: Int,
  pub readonly own: B,
  pub readonly reach: B,
  may_be_split: Bool,  // The reach has lost squares since it was last flooded.
}

// `spare` pieces have no move yet. `taken` is all that the slots own.
pub type Plan<B> {
  pub readonly slots: List<Slot<B>>,
  pub readonly taken: B,
  pub readonly spare: Int,
  pub readonly min_size: Int,
}

// The squares that at least one slot can reach, and those that at least two can.
pub data Cover<B> { once: B, twice: B }

pub fn empty_plan<B: Bitboard>(overlays: Overlays<B>, piece_count: Int, min_size: Int) -> Plan<B> {
  Plan { slots: [], taken: overlays.nothing, spare: piece_count, min_size }
}

// Chooses a patch for a spare piece, and gives it its first square. Like `give`, this returns false
// if the square or its partner is taken, and the plan is then of no more use.
pub fn Plan.add<B: Bitboard>(edit self, overlays: Overlays<B>, patch: Int, square: Int) -> Bool {
  require @spare > 0

  reach = overlays.patches[patch].squares
  @slots.push(Slot { patch, own: overlays.nothing, reach, may_be_split: false })
  @spare -= 1
  @give(overlays, @slots.size - 1, square)
}

// The square has to be within the slot's reach.
pub inline fn Plan.give<B: Bitboard>(
  edit self,
  overlays: Overlays<B>,
  at: Int,
  square: Int,
) -> Bool {
  edit slot = @slots[at]
  var pair = overlays.only(square)
  pair.add(overlays.partner(overlays.patches[slot.patch], square))
  if @taken.meets(pair) { return false }
  slot.own.add_all(pair)
  @taken.add_all(pair)
  true
}

// The square has to be within the slot's reach, and not yet its own.
pub fn Plan.deny<B: Bitboard>(edit self, overlays: Overlays<B>, at: Int, square: Int) {
  edit slot = @slots[at]
  slot.reach.remove(square)
  slot.reach.remove(overlays.partner(overlays.patches[slot.patch], square))
  slot.may_be_split = true
}

// The plan has to be settled again afterward.
pub fn Plan.require_size(edit self, size: Int) { @min_size = max(@min_size, size) }

pub inline fn Plan.cover<B: Bitboard>(self, overlays: Overlays<B>) -> Cover<B> {
  var once = copy overlays.nothing, twice = copy overlays.nothing
  for slot in @slots {
    twice.add_all(slot.reach.within(once))
    once.add_all(slot.reach)
  }

  Cover { once, twice }
}

// Applies the rules until none has more to say. Returns false if the plan can't be finished. Floods
// cost the most, so they wait until the other rules are done.
pub fn Plan.settle<B: Bitboard>(edit self, overlays: Overlays<B>, edit budget: Budget) -> Bool {
  loop {
    budget.spend(@slots.size)
    @drop_taken(overlays)
    if @spare == 0 {
      cover = @cover(overlays)
      if cover.once != overlays.all { return false }
      uncontested = cover.once.without(cover.twice).without(@taken)
      if not uncontested.is_empty() {
        if not @give_uncontested(overlays, uncontested) { return false }
        continue
      }
    }

    match @drop_cut_off(overlays, edit budget) {
      :broken => return false
      :changed => {}
      :unchanged => return @has_room(overlays)
    }
  }
}

// A piece can't have a square that another owns, or that square's partner.
inline fn Plan.drop_taken<B: Bitboard>(edit self, overlays: Overlays<B>) {
  for edit slot in @slots {
    lost = slot.reach.within(@taken).without(slot.own)
    if lost.is_empty() { continue }
    slot.reach.remove_all(overlays.with_partners(overlays.patches[slot.patch], lost))
    slot.may_be_split = true
  }
}

// When no piece is spare, a square that just one slot can reach belongs to it.
inline fn Plan.give_uncontested<B: Bitboard>(edit self, overlays: Overlays<B>, squares: B) -> Bool {
  for edit slot in @slots {
    gained = overlays.with_partners(overlays.patches[slot.patch], squares.within(slot.reach))
    if gained.meets(@taken) { return false }
    slot.own.add_all(gained)
    @taken.add_all(gained)
  }

  true
}

type Progress = broken | changed | unchanged

// A piece is connected, so it can only have squares that it can get to from its own.
inline fn Plan.drop_cut_off<B: Bitboard>(
  edit self,
  overlays: Overlays<B>,
  edit budget: Budget,
) -> Progress {
  var progress = Progress.unchanged
  for edit slot in @slots {
    if not slot.may_be_split { continue }
    budget.spend(1)
    slot.may_be_split = false
    joined = overlays.flood(slot.anchor(), slot.reach)
    cut_off = slot.reach.within(overlays.first).without(joined)
    if cut_off.meets(slot.own) or joined.count() < @min_size { return :broken }
    if cut_off.is_empty() { continue }
    slot.reach.remove_all(overlays.with_partners(overlays.patches[slot.patch], cut_off))
    progress = :changed
  }

  progress
}

// Are there enough squares for every piece to reach the minimum size?
inline fn Plan.has_room<B: Bitboard>(self, overlays: Overlays<B>) -> Bool {
  var needed = @spare * @min_size
  for slot in @slots {
    if slot.reach.count_within(overlays.first) < @min_size { return false }
    needed += max(@min_size, slot.own.count_within(overlays.first))
  }

  needed <= overlays.area
}

// One of the slot's own squares in the first silhouette.
pub inline fn Slot.anchor<B: Bitboard>(self) -> Int {
  @own.lowest() else panic("a slot owns a square")
}
