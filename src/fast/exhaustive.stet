// Tries every choice of moves, in the same order and for the same budget as ../exhaustive.stet.
//
// Most of that budget goes on choices that fail at once. Here they're charged for without being
// made.
part proofs/exhaustive

import parallel
import ../answer { Answer, gaps_are_shared, one_piece_is_left, share_is_at_most_both_sides }
import ../counting { no_more_than }
import ../budget { Budget }
import ../moves
import ../podium { Podium }
import ../prices
import ../symmetry { needed_orientations }
import ./assign
import ./board { Board, Side, squares_in }
import ./covers { count_held, is_among }
import ./grid { Grid, PlainBoard, square_has_a_number, squares_have_numbers, way_count }
import ./lookups { Ranking }
import ./patches { PatchId, Patches }
import ./plan { Cover, Plan, pieces_are_distinct }
import ./rivals { Ending }
import ./sieve { Sieve }

// `scarce_first` has every square, from the one that's hardest to cover.
pub type Sweeper { scarce_first: Ranking, probe_order: List<u16>, openings: List<Opening> }
data Opening { patch: Int, square: Int }

type Search<n> {
  grid: read Grid<n>,
  patches: read Patches<n>,
  scarce_first: read Ranking,
  probe_order: [u16],
  piece_count: Int,
  size_to_reach: Int,
  budget: Budget,
  podium: Podium<PlainBoard>,

  // Space to work in.
  last_pieces: List<PatchId>,
  viable_places: List<u16>,
  sieve: Sieve,
}

pub fn sweeper_for<n>(grid: Grid<n>, patches: Patches<n>) -> Sweeper {
  claim result.is_for(grid, patches)

  var choices = [0; 128 * n], scarce_first = List<u16>()
  for id in 0..patches.at_least(grid.puzzle.min_size) {
    patches.squares[id].each_square(square => choices[square] += patches.sizes[id])
  }

  grid.all.each_square(square => scarce_first.push(u16(square)))
  scarce_first.sort_by_int(square => choices[square])
  in_first = openings_in(grid, patches, scarce_first, 0)
  in_second = openings_in(grid, patches, scarce_first, 1)
  Sweeper {
    probe_order: sieve.probe_order(grid, scarce_first),
    scarce_first: Ranking.new(scarce_first),
    openings: if in_first.size <= in_second.size { in_first } else { in_second },
  }
}

pub fn Sweeper.sweep<n>(
  self,
  grid: Grid<n>,
  patches: Patches<n>,
  piece_count: Int,
  edit podium: Podium<PlainBoard>,
  edit budget: Budget,
) -> Bool {
  claim every answer: Answer {
    if result
        and @is_for(grid, patches)
        and patches.is_for(grid, answer)
        and answer.tiles.size == piece_count {
      podium.has_cut()
    }
  }

  var jobs = copy @openings, last_share = 0
  while not jobs.is_empty() {
    invariant every answer: Answer {
      if patches.is_for(grid, answer)
          and answer.tiles.size == piece_count
          and any_opens(@openings, grid, patches, answer) {
        podium.has_cut() or any_opens(jobs, grid, patches, answer)
      }
    }

    share = budget.left() / jobs.size
    if share <= last_share * 3 / 2 { return false }
    last_share = share
    outcomes = parallel.map(
      jobs,
      opening => @try_opening(grid, patches, opening, piece_count, podium, share),
    )
    spec had_cut = podium.has_cut()
    var unfinished = List<Opening>()
    for at, (found, used) in outcomes {
      invariant every answer: Answer {
        if patches.is_for(grid, answer)
            and answer.tiles.size == piece_count
            and any_opens(jobs[..at], grid, patches, answer) {
          podium.has_cut() or any_opens(unfinished, grid, patches, answer)
        }
      }

      invariant if had_cut { podium.has_cut() }

      podium.merge(grid.puzzle, found)
      budget.spend(used.spent)
      if used.is_spent() { unfinished.push(jobs[at]) }
    }

    jobs = unfinished
  }

  true
}

fn Sweeper.try_opening<n>(
  self,
  grid: Grid<n>,
  patches: Patches<n>,
  opening: Opening,
  piece_count: Int,
  podium: Podium<PlainBoard>,
  share: Int,
) -> (Podium<PlainBoard>, Budget) {
  claim every answer: Answer {
    if patches.is_for(grid, answer)
        and answer.tiles.size == piece_count
        and opening.opens(grid, patches, answer) {
      result.0.has_cut() or result.1.is_spent()
    }
  }

  var search = Search {
    grid,
    patches,
    scarce_first: @scarce_first,
    probe_order: @probe_order,
    piece_count,
    size_to_reach: podium.size_to_reach(grid.puzzle, piece_count),
    budget: Budget.new(share),
    podium,
    last_pieces: List.filled(most_holders(grid) + 1, PatchId(0)),
    viable_places: List.filled(most_holders(grid), u16(0)),
    sieve: Sieve.new(most_holders(grid)),
  }

  start = Plan.new<n>(piece_count, search.size_to_reach)
  var plans = List.filled(piece_count, start)
  search.try_patch(start, opening.patch, opening.square, edit plans)
  (search.podium, search.budget)
}

// A square is in one patch for each square of the other silhouette, in each orientation.
fn most_holders<n>(grid: Grid<n>) -> Int { way_count * grid.area }

fn openings_in<n>(
  grid: Grid<n>,
  patches: Patches<n>,
  scarce_first: [u16],
  side: Side,
) -> List<Opening> {
  claim are_enough(result, grid, patches)

  square: Int = scarce_first.first_where(
    square => grid.all.has(square) and grid.side(square) == side
  ) else panic("a silhouette has a square")
  (ways, needed) = (moves.orientations(false), needed_orientations(grid.puzzle, side == 0))
  var found = List<Opening>()
  for patch in patches.holders_of(square, patches.at_least(grid.puzzle.min_size)) {
    invariant every answer: Answer {
      piece = grid.owner(answer, square)
      if patches.is_for(grid, answer) and piece >= 0 and needed.has(answer.way(piece)) {
        _rest.has_left(patches.patch_for(grid, answer, piece))
          or any_opens(found, grid, patches, answer)
      }
    }

    if needed.has(ways[patches.moves[patch].way]) { found.push(Opening { patch, square }) }
  }

  prove every answer: Answer {
    number = grid.to_plain(square)
    if grid.is_for(answer) {
      answer.owner(number) == grid.owner(answer, square)
        and answer.side(number) == side
        and 0 <= number < answer.square_count()
    }
  } by {
    square_has_a_number(grid, answer, square)
  }

  found
}

inline fn Search.scarcest<n>(self, squares: Board<n>) -> Int {
  claim squares.holds(result)

  if @scarce_first.first_in(squares) is some(square) and squares.has(square) { return square }
  panic("there is a square to pick")
}

// Tries a new piece that lies in `patch` and has `square`. Here and below, `plans` has one to work
// in for each spare piece.
simd fn Search.try_patch<n>(
  edit self,
  plan: Plan<n>,
  patch: Int,
  square: Int,
  edit plans: [Plan<n>],
) {
  claim if plan.spare() <= 1 {
    @last_pieces == old @last_pieces and @viable_places == old @viable_places
  }

  claim every answer: Answer {
    if (old self).is_ready() and plan.leads_to(@grid, @patches, answer, patch, square) {
      @is_excused()
    }
  }

  claim @follows_on(old self)
  claim if plan.spare() <= 2 { identical(@sieve, old @sieve) }

  if plans[0].follow(@grid, @patches, plan, patch, square) {
    @explore(edit plans[0], edit plans[1..])
  }
}

simd fn Search.explore<n>(edit self, edit plan: Plan<n>, edit plans: [Plan<n>]) {
  claim if (old plan).spare() == 0 {
    @last_pieces == old @last_pieces and @viable_places == old @viable_places
  }

  claim every answer: Answer {
    if (old self).is_ready() and (old plan).fits(@grid, @patches, answer) { @is_excused() }
  }

  claim @follows_on(old self)
  claim if (old plan).spare() <= 1 { identical(@sieve, old @sieve) }

  plan.require_size(@size_to_reach)
  prove every answer: Answer {
    if (old self).is_ready() and (old plan).fits(@grid, @patches, answer) {
      @is_excused() or plan.fits(@grid, @patches, answer)
    }
  }

  if @budget.is_spent() or not plan.settle(@grid, @patches, edit @budget) { return }
  if plan.spare() == 0 {
    assign.offer_best(@grid, @patches, plan, edit @podium, edit @budget)
    @size_to_reach = @podium.size_to_reach(@grid.puzzle, @piece_count)
    return
  }

  cover = plan.cover()
  var gaps = @grid.all.without(cover.once), square = 0
  prove every answer: Answer {
    if plan.fits(@grid, @patches, answer) { are_for_spares(gaps, @grid, plan, answer) }
  }

  if gaps.is_empty() {
    undecided = @grid.all.without(plan.taken)
    uncontested = undecided.without(cover.twice)
    square = @scarcest(if uncontested.is_empty() { undecided } else { uncontested })
    gaps = @grid.only(square)
    @give_to_each(plan, square, edit plans)
  } else {
    square = @scarcest(gaps)
  }

  if plan.spare() <= 1 {
    @add_last_piece(plan, cover, square, gaps, edit plans)
  } else {
    @add_piece(plan, square, gaps, edit plans)
  }
}

fn Search.give_to_each<n>(edit self, plan: Plan<n>, square: Int, edit plans: [Plan<n>]) {
  claim every answer: Answer {
    if (old self).is_ready()
        and plan.fits(@grid, @patches, answer)
        and not plan.taken.holds(square)
        and plan.pieces(@grid, answer).has(@grid.owner(answer, square)) {
      @is_excused()
    }
  }

  claim @follows_on(old self)
  claim if plan.spare() <= 1 { identical(@sieve, old @sieve) }

  for at, slot in plan.slots() {
    invariant every answer: Answer {
      if (old self).is_ready()
          and plan.fits(@grid, @patches, answer)
          and not plan.taken.holds(square)
          and plan.pieces(@grid, answer)[..at].has(@grid.owner(answer, square)) {
        @is_excused()
      }
    }

    invariant @follows_on(old self)

    if not slot.reach.has(square) { continue }
    var trial = copy plan
    if trial.give(@grid, @patches, at, square) { @explore(edit trial, edit plans) }
  }
}

simd fn Search.add_last_piece<n>(
  edit self,
  plan: Plan<n>,
  cover: Cover<n>,
  square: Int,
  gaps: Board<n>,
  edit plans: [Plan<n>],
) {
  proved require plan.spare() <= 1 and cover.is_of(plan.filled())
  claim every answer: Answer {
    if (old self).is_ready() and @seeks(answer, plan, square, gaps) { @is_excused() }
  }

  claim @follows_on(old self) and identical(@sieve, old @sieve)

  (grid, patches) = (@grid, @patches)
  prove every answer: Answer {
    if @seeks(answer, plan, square, gaps) {
      is_last_piece(grid, patches, plan, cover, square, gaps, @wanted(answer, square))
    }
  } by {
    last_piece_is_found(grid, patches, answer, plan, cover, square, gaps)
  }

  @budget.spend(1)
  found = covers.list_covers(patches, gaps, plan.min_size, edit @last_pieces)

  // A piece whose first square has a taken partner isn't settled, and so costs nothing.
  var count = 0
  for at in 0..found {
    invariant 0 <= count <= at
    invariant every answer: Answer {
      if @seeks(answer, plan, square, gaps) {
        is_among(@last_pieces, count, @wanted(answer, square))
          or any later in at..min(found, @last_pieces.size) {
            @last_pieces[later] == @wanted(answer, square)
          }
      }
    }

    patch = @last_pieces[at]
    @last_pieces[count] = patch
    count += Int(not plan.taken.has(grid.partner(patches.moves[patch], square)))
  }

  // The rest cost a round of settling each, even if they're sure to fail.
  viable =
    rivals.find_viable(grid, patches, plan, cover, @last_pieces[..count], edit @viable_places)
  spec pieces = @last_pieces
  spec places = @viable_places
  var paid_for = 0
  for at in 0..viable {
    invariant @follows_on(old self) and identical(@sieve, old @sieve)
    invariant @last_pieces == pieces and @viable_places == places
    invariant every answer: Answer {
      if (old self).is_ready() and @seeks(answer, plan, square, gaps) {
        @is_excused() or any later in at..min(viable, places.size) {
          pieces.get(places[later]) is some(patch) and patch == @wanted(answer, square)
        }
      }
    }

    place = Int(@viable_places[at])
    @budget.spend_each(place - paid_for, @piece_count)
    if @budget.is_spent() { return }
    @try_patch(plan, @last_pieces[place], square, edit plans)
    paid_for = place + 1
  }

  @budget.spend_each(count - paid_for, @piece_count)
}

fn Search.add_piece<n>(
  edit self,
  plan: Plan<n>,
  square: Int,
  gaps: Board<n>,
  edit plans: [Plan<n>],
) {
  claim every answer: Answer {
    if (old self).is_ready() and @seeks(answer, plan, square, gaps) { @is_excused() }
  }

  claim @follows_on(old self)

  patches = @patches
  (most, tried) = covers.most_covered(patches, gaps)
  @budget.spend(prices.scan(tried))
  needed = gaps.count() - (plan.spare() - 1) * most
  end = patches.at_least(max(plan.min_size, needed / 2))
  count = patches.count_holders(square, end)
  prove every answer: Answer {
    if @seeks(answer, plan, square, gaps) {
      @wanted(answer, square) < end
        and is_next_piece(@grid, patches, plan, square, gaps, most, @wanted(answer, square))
    }
  } by {
    no_piece_has_more(@grid, patches, answer, gaps, most, tried)
    next_piece_is_found(@grid, patches, answer, plan, square, gaps, most)
  }

  // The plain search pays for a patch before it looks at the budget.
  if @budget.is_spent() { return @budget.spend(min(count, 1)) }
  if plan.spare() > 2 {
    for patch in patches.holders_of(square, end) {
      invariant @follows_on(old self)
      invariant every answer: Answer {
        if (old self).is_ready() and @seeks(answer, plan, square, gaps) {
          @is_excused() or _rest.has_left(@wanted(answer, square))
        }
      }

      @budget.spend_each(1, 1)
      if not @budget.is_spent() and patches.squares[patch].within(gaps).count() >= needed {
        @try_patch(plan, patch, square, edit plans)
      }
    }

    return
  }

  var paid_for = 0
  ranks = @sieve.sift(@grid, patches, @probe_order, square, end, gaps, most)
  spec holders = @sieve.holders
  for rank in squares_in(ranks) {
    invariant @follows_on(old self) and @sieve.holders == holders
    invariant every answer: Answer {
      if (old self).is_ready() and @seeks(answer, plan, square, gaps) {
        @is_excused() or any later, holder in holders {
          holder == @wanted(answer, square) and _rest.has_left(later)
        }
      }
    }

    patch = @sieve.holders[rank]
    @budget.spend_each(rank + 1 - paid_for, 1)
    paid_for = rank + 1
    if covers.can_one_cover(patches, gaps.without(patches.squares[patch]), plan.min_size) {
      @try_patch(plan, patch, square, edit plans)
    }
  }

  @budget.spend_each(count - paid_for, 1)
}

// For each number of pieces that works, one of the openings leads to a cut.
pub spec fn Sweeper.is_for<n>(self, grid: Grid<n>, patches: Patches<n>) -> Bool {
  are_enough(@openings, grid, patches)
}

// A search may only pass over an answer if it has a cut already, or admits that it was cut short.
spec fn Search.is_excused<n>(self) -> Bool { @podium.has_cut() or @budget.is_spent() }
