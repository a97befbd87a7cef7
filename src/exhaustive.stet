// Tries every choice of moves for a given number of pieces.
//
// Each step picks a square and asks which piece has it. If no piece so far can reach the square, a
// new one must, so only the patches that hold it are tried. The last piece has to fill every gap,
// which the index tests for 64 patches at a time. What survives goes on to `assign`.
import parallel
import ./assign
import ./bitboard { Bitboard }
import ./budget { Budget }
import ./overlays { Overlays }
import ./plan { Plan }
import ./podium { Podium }
import ./symmetry { needed_orientations }

// What all of a puzzle's sweeps share. For each square, `choices` has the total size of the patches
// that hold it. The openings are the ways to choose the first piece.
pub type Sweeper { choices: List<Int>, openings: List<Opening> }
data Opening { patch: Int, square: Int }

type Search<B> { overlays: read Overlays<B>, choices: [Int], budget: Budget, podium: Podium<B> }

// The first piece is the one that has a certain square, in whichever silhouette leaves less to try.
pub fn sweeper_for<B: Bitboard>(overlays: Overlays<B>) -> Sweeper {
  choices = count_choices(overlays)
  in_first = openings_at(overlays, scarcest(overlays.first, choices))
  in_second = openings_at(overlays, scarcest(overlays.all.without(overlays.first), choices))
  Sweeper { choices, openings: if in_first.size <= in_second.size { in_first } else { in_second } }
}

// Offers the podium the cuts that have just this many pieces. Returns true if it missed none that
// would have won, and false if the budget ran out.
//
// Each opening is a job with an equal share of the budget, so the outcome
// doesn't depend on the number of cores. Jobs that need more start again with what the others left.
pub fn Sweeper.sweep<B: Bitboard>(
  self,
  overlays: Overlays<B>,
  piece_count: Int,
  edit podium: Podium<B>,
  edit budget: Budget,
) -> Bool {
  var jobs = copy @openings, last_share = 0
  while not jobs.is_empty() {
    share = budget.left() / jobs.size
    if share <= last_share * 3 / 2 { return false }
    last_share = share
    outcomes = parallel.map(jobs, opening => {
      var search = Search { overlays, choices: @choices, budget: Budget.new(share), podium }
      start =
        plan.empty_plan(overlays, piece_count, podium.size_to_reach(overlays.puzzle, piece_count))
      search.try_patch(start, opening.patch, opening.square)
      (search.podium, search.budget)
    })

    var unfinished = List<Opening>()
    for at, (found, used) in outcomes {
      podium.merge(overlays.puzzle, found)
      budget.spend(used.spent)
      if used.is_spent() { unfinished.push(jobs[at]) }
    }

    jobs = unfinished
  }

  true
}

fn openings_at<B: Bitboard>(overlays: Overlays<B>, square: Int) -> List<Opening> {
  puzzle = overlays.puzzle
  needed = needed_orientations(puzzle, square < overlays.area)
  var found = List<Opening>()
  overlays.each_holder(square, puzzle.min_size, patch => {
    if needed.has(overlays.patches[patch].orientation) { found.push(Opening { patch, square }) }
    true
  })

  found
}

fn count_choices<B: Bitboard>(overlays: Overlays<B>) -> List<Int> {
  var choices = List.filled(2 * overlays.area, 0)
  for patch in overlays.patches {
    if patch.size < overlays.puzzle.min_size { break }
    patch.squares.each_square(square => choices[square] += patch.size)
  }

  choices
}

// Picks the square that's hardest to cover, such as the tip of a tail, so dead ends show early.
inline fn scarcest<B: Bitboard>(squares: B, choices: [Int]) -> Int {
  var best = squares.lowest() else panic("there is a square to pick")
  squares.each_square(square => if choices[square] < choices[best] { best = square })
  best
}

// Tries a new piece that lies in `patch` and has `square`.
fn Search.try_patch<B: Bitboard>(edit self, take plan: Plan<B>, patch: Int, square: Int) {
  if plan.add(@overlays, patch, square) { @explore(plan) }
}

fn Search.explore<B: Bitboard>(edit self, take plan: Plan<B>) {
  plan.require_size(@podium.size_to_reach(@overlays.puzzle, plan.slots.size + plan.spare))
  if @budget.is_spent() or not plan.settle(@overlays, edit @budget) { return }
  if plan.spare == 0 {
    return assign.offer_best(@overlays, plan, edit @podium, edit @budget)
  }

  cover = plan.cover(@overlays)
  gaps = @overlays.all.without(cover.once)
  if not gaps.is_empty() { return @add_piece(plan, scarcest(gaps, @choices), gaps) }

  // Everything is within reach, so the next square may go to an old piece as well as a new one.
  // Settling left room for the spare pieces, so there is an undecided square.
  undecided = @overlays.all.without(plan.taken)
  uncontested = undecided.without(cover.twice)
  square = scarcest(if uncontested.is_empty() { undecided } else { uncontested }, @choices)
  for at, slot in plan.slots {
    if not slot.reach.has(square) { continue }
    var trial = copy plan
    if trial.give(@overlays, at, square) { @explore(trial) }
  }

  @add_piece(plan, square, @overlays.only(square))
}

// Tries each patch for a new piece that has `square`. The spare pieces have to cover `gaps`, which
// includes that square.
simd fn Search.add_piece<B: Bitboard>(edit self, plan: Plan<B>, square: Int, gaps: B) {
  overlays = @overlays
  if plan.spare == 1 {
    @budget.spend(1)
    for patch in overlays.covers_of(gaps, size_to_cover(overlays, gaps, plan.min_size)) {
      @try_patch(plan, patch, square)
      if @budget.is_spent() { break }
    }

    return
  }

  // This piece has to cover what the others couldn't, even if each did as well as any patch can.
  needed = gaps.count() - (plan.spare - 1) * @most_covered(gaps)
  for patch in overlays.holders_of(square, max(plan.min_size, needed / 2)) {
    @budget.spend(1)
    squares = overlays.patches[patch].squares
    is_promising = squares.count_within(gaps) >= needed
      and (plan.spare > 2 or can_one_cover(overlays, gaps.without(squares), plan.min_size))
    if is_promising { @try_patch(plan, patch, square) }
    if @budget.is_spent() { break }
  }
}

inline fn Search.most_covered<B: Bitboard>(edit self, gaps: B) -> Int {
  var most = 0, tried = 0
  for patch in @overlays.patches {
    if 2 * patch.size <= most { break }
    most = max(most, patch.squares.count_within(gaps))
    tried += 1
  }

  @budget.spend(tried / 16)
  most
}

inline fn can_one_cover<B: Bitboard>(overlays: Overlays<B>, gaps: B, min_size: Int) -> Bool {
  if gaps.is_empty() { return true }
  var covers = overlays.covers_of(gaps, size_to_cover(overlays, gaps, min_size))
  covers.next() is not none
}

inline fn size_to_cover<B: Bitboard>(overlays: Overlays<B>, gaps: B, min_size: Int) -> Int {
  in_first = gaps.count_within(overlays.first)
  max(min_size, max(in_first, gaps.count() - in_first))
}
