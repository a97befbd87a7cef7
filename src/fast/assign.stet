// Decides which piece gets each square, by the same matching and backtracking as ../assign.stet.
import ../answer { Answer }
import ../budget { Budget }
import ../podium { Podium }
import ./board { Board, squares_in }
import ./grid { Grid, PlainBoard, mates_are_as_many }
import ./patches { Patches }
import ./plan { Plan, squares_have_slots }

// The plan has to be settled.
pub fn offer_best<n>(
  grid: Grid<n>,
  patches: Patches<n>,
  take plan: Plan<n>,
  edit best: Podium<PlainBoard>,
  edit budget: Budget,
) {
  claim every answer: Answer {
    if (old plan).fits(grid, patches, answer) { best.has_cut() or budget.is_spent() }
  }

  claim if (old best).has_cut() { best.has_cut() }
  claim budget.spent >= old budget.spent

  while assign(grid, patches, plan, edit budget) is some(found) {
    invariant best.has_cut() or (not (old best).has_cut() and identical(plan, old plan))
    invariant budget.spent >= old budget.spent

    pieces = found.map(piece => grid.plain(piece))
    best.offer(grid.puzzle, pieces, edit budget)

    // A lost cut would pass for proof that there's none.
    if best.piece_count() is none { panic("an empty podium takes any cut") }
    plan.require_size(podium.smallest_size(pieces) + 1)
    if not plan.settle(grid, patches, edit budget) { return }
  }
}

fn assign<n>(
  grid: Grid<n>,
  patches: Patches<n>,
  take plan: Plan<n>,
  edit budget: Budget,
) -> List<Board<n>>? {
  require plan.spare() == 0
  claim every answer: Answer {
    if (old plan).fits(grid, patches, answer) { result is not none or budget.is_spent() }
  }

  claim budget.spent >= old budget.spent

  while not budget.is_spent() {
    invariant every answer: Answer {
      if (old plan).fits(grid, patches, answer) {
        plan.fits(grid, patches, answer) or budget.is_spent()
      }
    }

    pieces = try match_squares(grid, patches, plan, edit budget)
    faulty = pieces.find_where(piece => not is_sound(grid, piece, plan.min_size)) else return pieces
    square = next_to_grow_into(grid, plan, faulty)
    prove every answer: Answer {
      if plan.fits(grid, patches, answer) {
        grid.all.holds(square)
          and not (plan.pieces(grid, answer).get(faulty) == grid.owner(answer, square)
            and plan.taken.holds(square))
      }
    }

    var trial = copy plan
    if trial.give(grid, patches, faulty, square) and trial.settle(grid, patches, edit budget) {
      if assign(grid, patches, trial, edit budget) is some(found) { return found }
    }

    plan.deny(grid, patches, faulty, square)
    if not plan.settle(grid, patches, edit budget) { return none }
  }

  none
}

fn is_sound<n>(grid: Grid<n>, piece: Board<n>, min_size: Int) -> Bool {
  squares = piece.half(0)
  squares.count() >= min_size and grid.flood(0, squares.lowest(), squares) == squares
}

fn next_to_grow_into<n>(grid: Grid<n>, plan: Plan<n>, at: Int) -> Int {
  claim plan.filled().get(at) is some(slot)
    and slot.reach.holds(result)
    and not slot.own.holds(result)

  slot = plan.slots()[at]
  own = slot.own.half(0)
  joined = grid.flood(0, own.lowest(), own)
  slot.reach.half(0)
      .without(own)
      .first_where(square => { not grid.beside(square).half(0).within(joined).is_empty() })
    else panic("a faulty piece has room to grow")
}

// `tried` has the partners that the search for one square's partner has been to.
type Matching<n> { pieces: List<Board<n>>, free: Board<n>, tried: Board<n> }

fn match_squares<n>(
  grid: Grid<n>,
  patches: Patches<n>,
  plan: Plan<n>,
  edit budget: Budget,
) -> List<Board<n>>? {
  claim every answer: Answer {
    if plan.fits(grid, patches, answer) and plan.spare() == 0 { result is not none }
  }

  claim budget.spent >= old budget.spent

  undecided = grid.all.without(plan.taken)
  var matching = Matching {
    pieces: plan.slots().map(slot => slot.own),
    free: undecided,
    tried: Board.empty<n>(),
  }

  for square in squares_in(undecided.words[..n]) {
    invariant budget.spent >= old budget.spent

    matching.tried = Board.empty<n>()
    is_matched = matching.augment(grid, plan, square)
    budget.spend(1 + matching.tried.count())
    if not is_matched {
      if not is_crowded(grid, patches, plan, matching.tried) {
        panic("the matching gave up too soon")
      }

      return none
    }
  }

  take matching.pieces
}

// Confirms that there's no matching, as in ../assign.stet.
fn is_crowded<n>(grid: Grid<n>, patches: Patches<n>, plan: Plan<n>, partners: Board<n>) -> Bool {
  claim every answer: Answer {
    if plan.fits(grid, patches, answer) and plan.spare() == 0 { not result }
  }

  var confined = Board.empty<n>()
  undecided = grid.all.without(plan.taken).half(0)
  for square in squares_in(undecided.words) {
    invariant every other: Int {
      if _rest.has_left(other) { undecided.holds(other) }
    }

    invariant every answer: Answer {
      every other: Int {
        if plan.fits(grid, patches, answer) and plan.spare() == 0 and confined.holds(other) {
          grid.all.holds(other) and partners.holds(grid.mate(answer, other))
        }
      }
    }

    if is_confined(grid, patches, plan, square, partners) { confined.add(square) }
  }

  prove every answer: Answer {
    if plan.fits(grid, patches, answer) and plan.spare() == 0 {
      confined.members().size <= partners.members().size
    }
  } by {
    mates_are_as_many(grid, answer, confined.members(), partners.members())
  }

  confined.count() > partners.count()
}

inline fn is_confined<n>(
  grid: Grid<n>,
  patches: Patches<n>,
  plan: Plan<n>,
  square: Int,
  partners: Board<n>,
) -> Bool {
  claim every answer: Answer {
    if result
        and plan.fits(grid, patches, answer)
        and plan.spare() == 0
        and grid.all.holds(square) {
      partners.holds(grid.mate(answer, square))
    }
  } by {
    squares_have_slots(grid, patches, answer, plan)
    prove every slot in plan.filled() { slot.reaches_piece(grid, patches, answer) }
    prove not plan.is_for_a_spare(grid, answer, square)
  }

  for at, slot in plan.slots() {
    invariant every done in plan.filled()[..at] {
      if done.reach.holds(square) { partners.holds(grid.across(done.move, square)) }
    }

    if slot.reach.has(square) and not partners.has(grid.partner(slot.move, square)) { return false }
  }

  true
}

fn Matching.augment<n>(edit self, grid: Grid<n>, plan: Plan<n>, square: Int) -> Bool {
  for at, slot in plan.slots() {
    if not slot.reach.has(square) { continue }
    partner = grid.partner_from(slot.move, 0, square)
    if @tried.has(partner) { continue }
    @tried.add(partner)
    if not @free.has(partner) {
      holder =
        @pieces.find_where(piece => piece.has(partner)) else panic("a used square has a piece")
      rival = grid.partner_from(plan.slots()[holder].move, 1, partner)
      if not @augment(grid, plan, rival) { continue }
      @pieces[holder] = @pieces[holder].without(grid.only(rival)).without(grid.only(partner))
    }

    @free = @free.without(grid.only(partner))
    @pieces[at] = @pieces[at].plus(grid.only(square)).plus(grid.only(partner))
    return true
  }

  false
}
