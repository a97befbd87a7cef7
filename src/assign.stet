// Once every piece has a move, decides which piece gets each square.
//
// A square of the first silhouette can pair with one partner for each piece that reaches it, and a
// cut is a perfect matching of such pairs. If there's none, the plan is dead. If the one that's
// found has pieces that are split or small, a square is decided by trial, and it's matched again.
import ./bitboard { Bitboard }
import ./budget { Budget }
import ./overlays { Overlays }
import ./plan { Plan }
import ./podium { Podium }

// Assigns the squares, and then again with a larger smallest piece for as long as that works. The
// plan has to be settled.
pub fn offer_best<B: Bitboard>(
  overlays: Overlays<B>,
  take plan: Plan<B>,
  edit best: Podium<B>,
  edit budget: Budget,
) {
  while assign(overlays, plan, edit budget) is some(pieces) {
    budget.spend(overlays.area)
    best.offer(overlays.puzzle, pieces)
    plan.require_size(podium.smallest_size(pieces) + 1)
    if not plan.settle(overlays, edit budget) { return }
  }
}

// Returns each slot's squares with their partners, or none if there's no way or the budget ran out.
// The plan has to be settled.
fn assign<B: Bitboard>(overlays: Overlays<B>, take plan: Plan<B>, edit budget: Budget) -> List<B>? {
  require plan.spare == 0

  while not budget.is_spent() {
    pieces = try match_squares(overlays, plan, edit budget)
    faulty =
      pieces.find_where(piece => not is_sound(overlays, piece, plan.min_size)) else return pieces
    square = next_to_grow_into(overlays, plan, faulty)

    var trial = copy plan
    if trial.give(overlays, faulty, square) and trial.settle(overlays, edit budget) {
      if assign(overlays, trial, edit budget) is some(found) { return found }
    }

    plan.deny(overlays, faulty, square)
    if not plan.settle(overlays, edit budget) { return none }
  }

  none
}

fn is_sound<B: Bitboard>(overlays: Overlays<B>, piece: B, min_size: Int) -> Bool {
  size = piece.count_within(overlays.first)
  start = piece.lowest() else return false
  size >= min_size and overlays.flood(start, piece).count() == size
}

// Finds an undecided square beside those that the slot has joined up. If there were none, those
// would be its whole reach, which a settled plan keeps connected and large enough.
fn next_to_grow_into<B: Bitboard>(overlays: Overlays<B>, plan: Plan<B>, at: Int) -> Int {
  slot = plan.slots[at]
  joined = overlays.flood(slot.anchor(), slot.own)
  slot.reach.without(slot.own).first_where(square => overlays.neighbors[square].meets(joined))
    else panic("a faulty piece has room to grow")
}

// Shares out the undecided squares with no gap or overlap, but ignores the pieces' shapes.
fn match_squares<B: Bitboard>(
  overlays: Overlays<B>,
  plan: Plan<B>,
  edit budget: Budget,
) -> List<B>? {
  var pieces = plan.slots.map(slot => slot.own)
  var free = overlays.all.without(plan.taken)
  stuck = overlays.first.without(plan.taken).first_where(square => {
    var tried = copy overlays.nothing
    is_matched = augment(overlays, plan, square, edit pieces, edit free, edit tried)
    budget.spend(1 + tried.count())
    not is_matched
  })

  if stuck is none { pieces } else { none }
}

// Finds a partner for a square of the first silhouette, if need be by taking one from a square that
// can find another. This is Kuhn's algorithm.
fn augment<B: Bitboard>(
  overlays: Overlays<B>,
  plan: Plan<B>,
  square: Int,
  edit pieces: [B],
  edit free: B,
  edit tried: B,
) -> Bool {
  for at, slot in plan.slots {
    if not slot.reach.has(square) { continue }
    partner = overlays.partner(overlays.patches[slot.patch], square)
    if tried.has(partner) { continue }
    tried.add(partner)
    if not free.has(partner) {
      holder =
        pieces.find_where(piece => piece.has(partner)) else panic("a used square has a piece")
      rival = overlays.partner(overlays.patches[plan.slots[holder].patch], partner)
      if not augment(overlays, plan, rival, edit pieces, edit free, edit tried) { continue }
      pieces[holder].remove(rival)
      pieces[holder].remove(partner)
    }

    free.remove(partner)
    pieces[at].add(square)
    pieces[at].add(partner)
    return true
  }

  false
}
