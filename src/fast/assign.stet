// Decides which piece gets each square, by the same matching and backtracking as ../assign.stet.
import ../budget { Budget }
import ../podium { Podium }
import ./board { Board }
import ./grid { Grid, PlainBoard }
import ./patches { Patches }
import ./plan { Plan }

// The plan has to be settled.
pub fn offer_best<n>(
  grid: Grid<n>,
  patches: Patches<n>,
  take plan: Plan<n>,
  edit best: Podium<PlainBoard>,
  edit budget: Budget,
) {
  while assign(grid, patches, plan, edit budget) is some(found) {
    budget.spend(grid.area)
    pieces = found.map(piece => grid.plain(piece))
    best.offer(grid.puzzle, pieces)
    plan.require_size(podium.smallest_size(pieces) + 1)
    if not plan.settle(grid, patches, edit budget) { return }
  }
}

fn assign<n>(
  grid: Grid<n>,
  patches: Patches<n>,
  take plan: Plan<n>,
  edit budget: Budget,
) -> List<Board<n>>? {
  require plan.spare() == 0

  while not budget.is_spent() {
    pieces = try match_squares(grid, plan, edit budget)
    faulty = pieces.find_where(piece => not is_sound(grid, piece, plan.min_size)) else return pieces
    square = next_to_grow_into(grid, plan, faulty)

    var trial = copy plan
    if trial.give(grid, patches, faulty, square) and trial.settle(grid, patches, edit budget) {
      if assign(grid, patches, trial, edit budget) is some(found) { return found }
    }

    plan.deny(grid, patches, faulty, square)
    if not plan.settle(grid, patches, edit budget) { return none }
  }

  none
}

fn is_sound<n>(grid: Grid<n>, piece: Board<n>, min_size: Int) -> Bool {
  squares = piece.half(0)
  squares.count() >= min_size and grid.flood(0, squares.lowest(), squares) == squares
}

fn next_to_grow_into<n>(grid: Grid<n>, plan: Plan<n>, at: Int) -> Int {
  slot = plan.slots()[at]
  own = slot.own.half(0)
  joined = grid.flood(0, own.lowest(), own)
  slot.reach.half(0)
      .without(own)
      .first_where(square => { not grid.beside(square).half(0).within(joined).is_empty() })
    else panic("a faulty piece has room to grow")
}

// `tried` has the partners that the search for one square's partner has been to.
type Matching<n> { pieces: List<Board<n>>, free: Board<n>, tried: Board<n> }

fn match_squares<n>(grid: Grid<n>, plan: Plan<n>, edit budget: Budget) -> List<Board<n>>? {
  undecided = grid.all.without(plan.taken)
  var matching = Matching {
    pieces: plan.slots().map(slot => slot.own),
    free: undecided,
    tried: Board.empty<n>(),
  }

  stuck = undecided.half(0).first_where(square => {
    matching.tried = Board.empty<n>()
    is_matched = matching.augment(grid, plan, square)
    budget.spend(1 + matching.tried.count())
    not is_matched
  })

  if stuck is none { take matching.pieces } else { none }
}

fn Matching.augment<n>(edit self, grid: Grid<n>, plan: Plan<n>, square: Int) -> Bool {
  for at, slot in plan.slots() {
    if not slot.reach.has(square) { continue }
    partner = grid.partner_from(slot.move, 0, square)
    if @tried.has(partner) { continue }
    @tried.add(partner)
    if not @free.has(partner) {
      holder =
        @pieces.find_where(piece => piece.has(partner)) else panic("a used square has a piece")
      rival = grid.partner_from(plan.slots()[holder].move, 1, partner)
      if not @augment(grid, plan, rival) { continue }
      @pieces[holder] = @pieces[holder].without(grid.only(rival)).without(grid.only(partner))
    }

    @free = @free.without(grid.only(partner))
    @pieces[at] = @pieces[at].plus(grid.only(square)).plus(grid.only(partner))
    return true
  }

  false
}
