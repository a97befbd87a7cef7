// Tries every choice of moves for a given number of pieces.
//
// Each step picks a square and asks which piece has it. If no piece so far can reach the square, a
// new one must, so only the patches that hold it are tried. The last piece has to fill every gap,
// which the index tests for 64 patches at a time. What survives goes on to `assign`.
part proofs/exhaustive

import parallel
import ./answer {
  Answer, gaps_are_shared, one_piece_is_left, piece_is_large_enough, share_is_at_most_both_sides,
}
import ./counting { is_distinct, no_more_than }
import ./assign
import ./bitboard { Bitboard }
import ./budget { Budget }
import ./overlays { Overlays }
import ./plan { Plan }
import ./podium { Podium }
import ./prices
import ./symmetry { needed_orientations }

// What all of a puzzle's sweeps share. For each square, `choices` has the total size of the patches
// that hold it. The openings are the ways to choose the first piece.
pub type Sweeper { choices: List<Int>, openings: List<Opening> }
data Opening { patch: Int, square: Int }

type Search<B> { overlays: read Overlays<B>, choices: [Int], budget: Budget, podium: Podium<B> }

// The first piece is the one that has a certain square, in whichever silhouette leaves less to try.
pub fn sweeper_for<B: Bitboard>(overlays: Overlays<B>) -> Sweeper {
  claim result.is_for(overlays)

  choices = count_choices(overlays)
  in_first = openings_at(overlays, scarcest(overlays.first, choices))
  in_second = openings_at(overlays, scarcest(overlays.all.without(overlays.first), choices))
  Sweeper { choices, openings: if in_first.size <= in_second.size { in_first } else { in_second } }
}

// Offers the podium the best cut of just this many pieces for each choice of moves. Returns true if
// it missed none that would have come first, and false if the budget ran out.
//
// Each opening is a job with an equal share of the budget, so the outcome
// doesn't depend on the number of cores. Jobs that need more start again with what the others left.
pub fn Sweeper.sweep<B: Bitboard>(
  self,
  overlays: Overlays<B>,
  piece_count: Int,
  edit podium: Podium<B>,
  edit budget: Budget,
) -> Bool {
  claim every answer: Answer {
    if result
        and @is_for(overlays)
        and overlays.is_for(answer)
        and answer.tiles.size == piece_count {
      podium.has_cut()
    }
  }

  var jobs = copy @openings, last_share = 0
  while not jobs.is_empty() {
    invariant every answer: Answer {
      if overlays.is_for(answer)
          and answer.tiles.size == piece_count
          and any_opens(@openings, overlays, answer) {
        podium.has_cut() or any_opens(jobs, overlays, answer)
      }
    }

    share = budget.left() / jobs.size
    if share <= last_share * 3 / 2 { return false }
    last_share = share
    outcomes =
      parallel.map(jobs, opening => @try_opening(overlays, opening, piece_count, podium, share))
    spec had_cut = podium.has_cut()
    var unfinished = List<Opening>()
    for at, (found, used) in outcomes {
      invariant every answer: Answer {
        if overlays.is_for(answer)
            and answer.tiles.size == piece_count
            and any_opens(jobs[..at], overlays, answer) {
          podium.has_cut() or any_opens(unfinished, overlays, answer)
        }
      }

      invariant if had_cut { podium.has_cut() }

      podium.merge(overlays.puzzle, found)
      budget.spend(used.spent)
      if used.is_spent() { unfinished.push(jobs[at]) }
    }

    jobs = unfinished
  }

  true
}

// Returns the podium with what it found, and what became of its share of the budget.
fn Sweeper.try_opening<B: Bitboard>(
  self,
  overlays: Overlays<B>,
  opening: Opening,
  piece_count: Int,
  podium: Podium<B>,
  share: Int,
) -> (Podium<B>, Budget) {
  claim every answer: Answer {
    if overlays.is_for(answer)
        and answer.tiles.size == piece_count
        and opening.opens(overlays, answer) {
      result.0.has_cut() or result.1.is_spent()
    }
  }

  var search = Search { overlays, choices: @choices, budget: Budget.new(share), podium }
  start = plan.empty_plan(overlays, piece_count, podium.size_to_reach(overlays.puzzle, piece_count))
  search.try_patch(start, opening.patch, opening.square)
  (search.podium, search.budget)
}

fn openings_at<B: Bitboard>(overlays: Overlays<B>, square: Int) -> List<Opening> {
  claim if overlays.all.holds(square) { are_enough(result, overlays) }

  puzzle = overlays.puzzle
  needed = needed_orientations(puzzle, square < overlays.area)
  var found = List<Opening>()
  for patch in overlays.holders_of(square, puzzle.min_size) {
    invariant every answer: Answer {
      piece = answer.owner(square)
      if overlays.is_for(answer) and piece >= 0 and needed.has(answer.way(piece)) {
        _rest.has_left(overlays.patch_for(answer, piece)) or any_opens(found, overlays, answer)
      }
    }

    if needed.has(overlays.patches[patch].orientation) { found.push(Opening { patch, square }) }
  }

  found
}

fn count_choices<B: Bitboard>(overlays: Overlays<B>) -> List<Int> {
  var choices = List.filled(2 * overlays.area, 0)
  for patch in overlays.patches {
    if patch.size < overlays.puzzle.min_size { break }
    patch.squares.each_square(square => choices[square] += patch.size)
  }

  choices
}

// Picks the square that's hardest to cover, such as the tip of a tail, so dead ends show early.
inline fn scarcest<B: Bitboard>(squares: B, choices: [Int]) -> Int {
  claim squares.holds(result)

  var best = squares.lowest() else panic("there is a square to pick")
  for square in squares.squares() {
    invariant squares.holds(best) and every left: Int {
      if _rest.has_left(left) { squares.holds(left) }
    }

    if choices[square] < choices[best] { best = square }
  }

  best
}

// Tries a new piece that lies in `patch` and has `square`.
fn Search.try_patch<B: Bitboard>(edit self, take plan: Plan<B>, patch: Int, square: Int) {
  claim every answer: Answer {
    if (old plan).fits(@overlays, answer)
        and @overlays.carries(patch, answer, answer.owner(square))
        and not (old plan).pieces(answer).has(answer.owner(square)) {
      @is_excused()
    }
  }

  claim if (old self).is_excused() { @is_excused() }

  if plan.add(@overlays, patch, square) { @explore(plan) }
}

fn Search.explore<B: Bitboard>(edit self, take plan: Plan<B>) {
  claim every answer: Answer {
    if (old plan).fits(@overlays, answer) { @is_excused() }
  }

  claim if (old self).is_excused() { @is_excused() }

  plan.require_size(@podium.size_to_reach(@overlays.puzzle, plan.slots.size + plan.spare))

  if @budget.is_spent() or not plan.settle(@overlays, edit @budget) { return }
  if plan.spare == 0 {
    return assign.offer_best(@overlays, plan, edit @podium, edit @budget)
  }

  cover = plan.cover(@overlays)
  gaps = @overlays.all.without(cover.once)

  if not gaps.is_empty() { return @add_piece(plan, scarcest(gaps, @choices), gaps) }

  // Everything is within reach, so the next square may go to an old piece as well as a new one.
  // Settling left room for the spare pieces, so there is an undecided square.
  undecided = @overlays.all.without(plan.taken)
  uncontested = undecided.without(cover.twice)
  square = scarcest(if uncontested.is_empty() { undecided } else { uncontested }, @choices)
  @give_to_each(plan, square)
  @add_piece(plan, square, @overlays.only(square))
}

fn Search.give_to_each<B: Bitboard>(edit self, plan: Plan<B>, square: Int) {
  claim every answer: Answer {
    if plan.fits(@overlays, answer)
        and not plan.taken.holds(square)
        and plan.pieces(answer).has(answer.owner(square)) {
      @is_excused()
    }
  }

  claim if (old self).is_excused() { @is_excused() }

  for at, slot in plan.slots {
    invariant every answer: Answer {
      if plan.fits(@overlays, answer)
          and not plan.taken.holds(square)
          and plan.pieces(answer)[..at].has(answer.owner(square)) {
        @is_excused()
      }
    }

    if not slot.reach.has(square) { continue }
    var trial = copy plan
    if trial.give(@overlays, at, square) { @explore(trial) }
  }
}

// Tries each patch for a new piece that has `square`. The spare pieces have to cover `gaps`, which
// includes that square.
simd fn Search.add_piece<B: Bitboard>(edit self, plan: Plan<B>, square: Int, gaps: B) {
  claim every answer: Answer {
    if plan.fits(@overlays, answer) and gaps.holds(square) and are_for_spares(gaps, plan, answer) {
      @is_excused()
    }
  }

  claim if (old self).is_excused() { @is_excused() }

  if plan.spare == 1 { return @add_last_piece(plan, square, gaps) }

  // This piece has to cover what the others couldn't, even if each did as well as any patch can.
  overlays = @overlays
  most = @most_covered(gaps)
  needed = gaps.count() - (plan.spare - 1) * most
  prove every answer: Answer {
    piece = answer.owner(square)
    if plan.fits(@overlays, answer) and gaps.holds(square) and are_for_spares(gaps, plan, answer) {
      needed <= min(
        2 * answer.size(piece),
        overlays.patches[overlays.patch_for(answer, piece)].squares.shared_with(gaps).size,
      )
    }
  } by {
    piece_covers_enough(overlays, answer, plan, gaps, square, most)
  }

  for patch in overlays.holders_of(square, max(plan.min_size, needed / 2)) {
    invariant every answer: Answer {
      if plan.fits(@overlays, answer)
          and gaps.holds(square)
          and are_for_spares(gaps, plan, answer) {
        @is_excused() or _rest.has_left(@overlays.patch_for(answer, answer.owner(square)))
      }
    }

    @budget.spend(1)
    is_promising = overlays.patches[patch].squares.count_within(gaps) >= needed
      and (plan.spare > 2 or can_one_more_cover(overlays, plan, gaps, patch))
    if is_promising { @try_patch(plan, patch, square) }
    if @budget.is_spent() { break }
  }
}

simd fn Search.add_last_piece<B: Bitboard>(edit self, plan: Plan<B>, square: Int, gaps: B) {
  require plan.spare == 1
  claim every answer: Answer {
    if plan.fits(@overlays, answer) and gaps.holds(square) and are_for_spares(gaps, plan, answer) {
      @is_excused()
    }
  }

  claim if (old self).is_excused() { @is_excused() }

  overlays = @overlays
  prove every answer: Answer {
    if plan.fits(@overlays, answer) and gaps.holds(square) and are_for_spares(gaps, plan, answer) {
      are_all_in(gaps, answer, answer.owner(square))
    }
  } by {
    one_piece_is_left(answer, plan.pieces(answer), answer.owner(square))
  }

  @budget.spend(1)
  for patch in overlays.covers_of(gaps, size_to_cover(overlays, gaps, plan.min_size)) {
    invariant every answer: Answer {
      if plan.fits(@overlays, answer)
          and gaps.holds(square)
          and are_for_spares(gaps, plan, answer) {
        @is_excused() or _rest.has_left(@overlays.patch_for(answer, answer.owner(square)))
      }
    }

    @try_patch(plan, patch, square)
    if @budget.is_spent() { break }
  }
}

inline fn Search.most_covered<B: Bitboard>(edit self, gaps: B) -> Int {
  claim every answer: Answer {
    if @overlays.is_for(answer) { no_share_is_over(answer, gaps, result) }
  }

  claim if (old self).is_excused() { @is_excused() }

  var most = 0, tried = 0
  for at, patch in @overlays.patches {
    invariant tried == at
      and every done in @overlays.patches[..at] { done.squares.shared_with(gaps).size <= most }

    if 2 * patch.size <= most { break }
    most = max(most, patch.squares.count_within(gaps))
    tried += 1
  }

  prove every answer: Answer {
    every piece in 0..answer.tiles.size {
      if @overlays.is_for(answer) { answer.share(gaps.shared_with(gaps), piece) <= most }
    }
  } by {
    patch_has_the_share(@overlays, answer, gaps, piece)
  }

  @budget.spend(prices.scan(tried))
  most
}

// Is there a patch for the last piece that covers the gaps that this one leaves?
inline fn can_one_more_cover<B: Bitboard>(
  overlays: Overlays<B>,
  plan: Plan<B>,
  gaps: B,
  patch: Int,
) -> Bool {
  claim every answer: Answer {
    every piece in 0..answer.tiles.size {
      if plan.fits(overlays, answer)
          and plan.spare <= 2
          and are_for_spares(gaps, plan, answer)
          and not plan.pieces(answer).has(piece)
          and patch == overlays.patch_for(answer, piece) {
        result
      }
    }
  }

  left = gaps.without(overlays.patches[patch].squares)
  first_gap = left.lowest() else return true
  var covers = overlays.covers_of(left, size_to_cover(overlays, left, plan.min_size))
  prove every answer: Answer {
    every piece in 0..answer.tiles.size {
      if plan.fits(overlays, answer)
          and plan.spare <= 2
          and are_for_spares(gaps, plan, answer)
          and not plan.pieces(answer).has(piece)
          and patch == overlays.patch_for(answer, piece) {
        covers.has_left(overlays.patch_for(answer, answer.owner(first_gap)))
      }
    }
  } by {
    pieces_are_distinct(overlays, answer, plan)
    one_piece_is_left(answer, plan.pieces(answer) + [piece], answer.owner(first_gap))
    prove are_all_in(left, answer, answer.owner(first_gap))
  }

  covers.next() is not none
}

inline fn size_to_cover<B: Bitboard>(overlays: Overlays<B>, gaps: B, min_size: Int) -> Int {
  claim every answer: Answer {
    every piece in 0..answer.tiles.size {
      if overlays.is_for(answer) and are_all_in(gaps, answer, piece) {
        result <= max(min_size, answer.size(piece))
      }
    }
  } by {
    piece_is_large_enough(answer, piece)
    no_more_than(gaps.shared_with(overlays.first), answer.squares(piece, 0))
    no_more_than(
      gaps.shared_with(gaps),
      gaps.shared_with(overlays.first) + answer.squares(piece, 1),
    )
  }

  in_first = gaps.count_within(overlays.first)
  max(min_size, max(in_first, gaps.count() - in_first))
}

// For each number of pieces that works, one of the openings leads to a cut.
pub spec fn Sweeper.is_for<B: Bitboard>(self, overlays: Overlays<B>) -> Bool {
  are_enough(@openings, overlays)
}

// A search may only pass over an answer if it has a cut already, or admits that it was cut short.
spec fn Search.is_excused(self) -> Bool { @podium.has_cut() or @budget.is_spent() }
