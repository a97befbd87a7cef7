// Once every piece has a move, decides which piece gets each square.
//
// A square of the first silhouette can pair with one partner for each piece that reaches it, and a
// cut is a perfect matching of such pairs. If there's none, the plan is dead. If the one that's
// found has pieces that are split or small, a square is decided by trial, and it's matched again.
import ./answer { Answer, mates_are_as_many }
import ./bitboard { Bitboard }
import ./budget { Budget }
import ./overlays { Overlays }
import ./plan { Plan, square_has_a_slot }
import ./podium { Podium }

// Assigns the squares, and then again with a larger smallest piece for as long as that works. The
// plan has to be settled.
pub fn offer_best<B: Bitboard>(
  overlays: Overlays<B>,
  take plan: Plan<B>,
  edit best: Podium<B>,
  edit budget: Budget,
) {
  claim every answer: Answer {
    if (old plan).fits(overlays, answer) { best.has_cut() or budget.is_spent() }
  }

  claim if (old best).has_cut() { best.has_cut() }
  claim budget.spent >= old budget.spent

  while assign(overlays, plan, edit budget) is some(pieces) {
    invariant best.has_cut() or (not (old best).has_cut() and identical(plan, old plan))
    invariant budget.spent >= old budget.spent

    best.offer(overlays.puzzle, pieces, edit budget)

    // A lost cut would pass for proof that there's none.
    if best.piece_count() is none { panic("an empty podium takes any cut") }
    plan.require_size(podium.smallest_size(pieces) + 1)
    if not plan.settle(overlays, edit budget) { return }
  }
}

// Returns each slot's squares with their partners, or none if there's no way or the budget ran out.
// The plan has to be settled.
fn assign<B: Bitboard>(overlays: Overlays<B>, take plan: Plan<B>, edit budget: Budget) -> List<B>? {
  require plan.spare == 0
  claim every answer: Answer {
    if (old plan).fits(overlays, answer) { result is not none or budget.is_spent() }
  }

  claim budget.spent >= old budget.spent

  while not budget.is_spent() {
    invariant every answer: Answer {
      if (old plan).fits(overlays, answer) { plan.fits(overlays, answer) or budget.is_spent() }
    }

    pieces = try match_squares(overlays, plan, edit budget)
    faulty =
      pieces.find_where(piece => not is_sound(overlays, piece, plan.min_size)) else return pieces
    square = next_to_grow_into(overlays, plan, faulty)

    var trial = copy plan
    if trial.give(overlays, faulty, square) and trial.settle(overlays, edit budget) {
      if assign(overlays, trial, edit budget) is some(found) { return found }
    }

    plan.deny(overlays, faulty, square)
    if not plan.settle(overlays, edit budget) { return none }
  }

  none
}

fn is_sound<B: Bitboard>(overlays: Overlays<B>, piece: B, min_size: Int) -> Bool {
  size = piece.count_within(overlays.first)
  start = piece.lowest() else return false
  size >= min_size and overlays.flood(start, piece).count() == size
}

// Finds an undecided square beside those that the slot has joined up. If there were none, those
// would be its whole reach, which a settled plan keeps connected and large enough.
fn next_to_grow_into<B: Bitboard>(overlays: Overlays<B>, plan: Plan<B>, at: Int) -> Int {
  claim plan.slots.get(at) is some(slot) and slot.reach.holds(result) and not slot.own.holds(result)

  slot = plan.slots[at]
  joined = overlays.flood(slot.anchor(), slot.own)
  slot.reach.without(slot.own).first_where(square => overlays.neighbors[square].meets(joined))
    else panic("a faulty piece has room to grow")
}

// Shares out the undecided squares with no gap or overlap, but ignores the pieces' shapes.
fn match_squares<B: Bitboard>(
  overlays: Overlays<B>,
  plan: Plan<B>,
  edit budget: Budget,
) -> List<B>? {
  claim every answer: Answer {
    if plan.fits(overlays, answer) and plan.spare == 0 { result is not none }
  }

  claim budget.spent >= old budget.spent

  var pieces = plan.slots.map(slot => slot.own)
  var free = overlays.all.without(plan.taken)
  undecided = overlays.first.without(plan.taken)
  for square in undecided.squares() {
    var tried = copy overlays.nothing
    is_matched = augment(overlays, plan, square, edit pieces, edit free, edit tried)
    budget.spend(1 + tried.count())
    if not is_matched {
      if not is_crowded(overlays, plan, tried) { panic("the matching gave up too soon") }
      return none
    }
  }

  pieces
}

// Are there more squares that can only pair with one of these partners than there are of those?
// This confirms that there's no matching, so `augment` needs no proof.
fn is_crowded<B: Bitboard>(overlays: Overlays<B>, plan: Plan<B>, partners: B) -> Bool {
  claim every answer: Answer {
    if plan.fits(overlays, answer) and plan.spare == 0 { not result }
  }

  var confined = copy overlays.nothing
  undecided = overlays.first.without(plan.taken)
  for square in undecided.squares() {
    invariant every other: Int {
      if _rest.has_left(other) { overlays.first.holds(other) }
    }

    invariant every answer: Answer {
      every other: Int {
        if plan.fits(overlays, answer) and plan.spare == 0 and confined.holds(other) {
          answer.owner(other) >= 0 and partners.holds(answer.mate(other))
        }
      }
    }

    if is_confined(overlays, plan, square, partners) { confined.add(square) }
  }

  prove every answer: Answer {
    if plan.fits(overlays, answer) and plan.spare == 0 {
      confined.shared_with(confined).size <= partners.shared_with(partners).size
    }
  } by {
    mates_are_as_many(answer, confined.shared_with(confined), partners.shared_with(partners))
  }

  confined.count() > partners.count()
}

inline fn is_confined<B: Bitboard>(
  overlays: Overlays<B>,
  plan: Plan<B>,
  square: Int,
  partners: B,
) -> Bool {
  claim every answer: Answer {
    if result and plan.fits(overlays, answer) and plan.spare == 0 and answer.owner(square) >= 0 {
      partners.holds(answer.mate(square))
    }
  } by {
    square_has_a_slot(overlays, answer, plan, square)
  }

  for at, slot in plan.slots {
    invariant every done in plan.slots[..at] {
      if done.reach.holds(square) {
        overlays.patches.get(done.patch) is some(patch)
          and partners.holds(overlays.partner_of(patch, square))
      }
    }

    if slot.reach.has(square)
        and not partners.has(overlays.partner(overlays.patches[slot.patch], square)) {
      return false
    }
  }

  true
}

// Finds a partner for a square of the first silhouette, if need be by taking one from a square that
// can find another. This is Kuhn's algorithm.
fn augment<B: Bitboard>(
  overlays: Overlays<B>,
  plan: Plan<B>,
  square: Int,
  edit pieces: [B],
  edit free: B,
  edit tried: B,
) -> Bool {
  for at, slot in plan.slots {
    if not slot.reach.has(square) { continue }
    partner = overlays.partner(overlays.patches[slot.patch], square)
    if tried.has(partner) { continue }
    tried.add(partner)
    if not free.has(partner) {
      holder =
        pieces.find_where(piece => piece.has(partner)) else panic("a used square has a piece")
      rival = overlays.partner(overlays.patches[plan.slots[holder].patch], partner)
      if not augment(overlays, plan, rival, edit pieces, edit free, edit tried) { continue }
      pieces[holder].remove(rival)
      pieces[holder].remove(partner)
    }

    free.remove(partner)
    pieces[at].add(square)
    pieces[at].add(partner)
    return true
  }

  false
}
