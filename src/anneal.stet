// A local search, for puzzles that need more pieces than the exhaustive search can get to.
//
// A walker has a draft with a limited number of pieces, and tries to leave no square bare. Each
// step tears up a little of the draft and mends it, and is kept as in simulated annealing. A square
// costs more the longer it stays bare, so that in the end the awkward ones get covered first.
import random { Rng }
import ./assign
import ./bitboard { Bitboard }
import ./budget { Budget }
import ./cut { Puzzle }
import ./draft { Draft, pick }
import ./overlays { Overlays }
import ./plan
import ./podium { Podium }
import ./prices

// The walkers share what they've found after each round. There's a fixed number of them, so the
// outcome doesn't depend on the number of cores.
pub const roles = [Role.polisher, :seeker, :seeker, :wedger, :polisher, :seeker, :seeker, :wedger]
pub const round_count = 16

// A polisher tries to better the cuts that have been found, and the others try to do with one piece
// less. Wedging finds cuts whose pieces are all close to the minimum size, which greedy filling
// can't. But it gets in the way on other puzzles, so only some walkers do it.
pub table Role | chance_to_wedge: F64 {
  polisher     | 0.0
  seeker       | 0.0
  wedger       | 0.2
}

// These were tuned on silhouettes of 60 to 200 squares. A bare square starts with a cost of 1.
pub const piece_cost = 2.0
pub const temperature = 1.0
pub const cost_growth = 0.007
pub const cost_retention = 0.997
pub const steps_between_decays = 64
pub const chance_to_annex = 0.7
pub const chance_to_drop = 0.4
pub const chance_of_second_hole = 0.5
pub const chance_to_spread_first = 0.7
pub const area_per_hole_square = 10
pub const failed_fills_per_step = 2
pub const overlays_to_even_out = 20_000

// A cut with at most this many pieces, each of at least this size, would win a place.
pub data Goal { piece_count: Int, min_size: Int }

type Walker<B> {
  role: Role,
  rng: Rng,
  draft: Draft<B>,
  costs: List<F64>,
  podium: Podium<B>,
  budget: Budget = Budget.new(0),
  steps: Int = 0,
}

// Offers the podium the best cuts that it can find. It doesn't look for any with fewer pieces than
// `at_least`.
pub fn improve<B: Bitboard>(
  overlays: Overlays<B>,
  at_least: Int,
  seed: Int,
  edit best: Podium<B>,
  edit budget: Budget,
) {
  var walkers = List.filled_by(roles.size, index => Walker {
    role: roles[index],
    rng: random.stream(seed, index),
    draft: draft.empty_draft(overlays),
    costs: List.filled(2 * overlays.area, 1.0),
    podium: best,
  })

  for round in 0..round_count {
    // The first round always runs, since with a minimum size of 1 its first step finds a cut.
    if round > 0 and budget.is_spent() { break }
    share = max(1, budget.left() / (round_count - round) / roles.size)
    walkers.parallel_each((_, edit walker) => {
      walker.podium = best
      walker.budget = Budget.new(share)
      walker.walk(overlays, at_least)
    })

    for walker in walkers {
      best.merge(overlays.puzzle, walker.podium)
      budget.spend(walker.budget.spent)
    }
  }
}

fn Walker.walk<B: Bitboard>(edit self, overlays: Overlays<B>, at_least: Int) {
  var trial = copy @draft
  while not @budget.is_spent() {
    goal = next_goal(@role, @podium, overlays.puzzle, at_least) else return
    @cut_back_to(overlays, goal)
    while not @draft.bare.is_empty() {
      if @budget.is_spent() { return }
      trial.copy_from(@draft)
      @rework(overlays, edit trial, goal)
      tolerance = -temperature * @rng.float().ln()
      if @cost(trial) <= @cost(@draft) + tolerance { swap(edit trial, edit @draft) }
      @update_costs()
    }

    @podium.offer(overlays.puzzle, @draft.parts.map(part => part.squares), edit @budget)
    @even_out(overlays)
  }
}

// Returns none if no better cut is possible.
pub fn next_goal<B>(role: Role, podium: Podium<B>, puzzle: Puzzle, at_least: Int) -> Goal? {
  fewest = podium.piece_count()
    else return Goal { piece_count: puzzle.most_pieces(), min_size: puzzle.min_size }
  min_size = podium.size_to_reach(puzzle, fewest)
  can_polish = fewest * min_size <= puzzle.first.area()
  if fewest > at_least and not (role is :polisher and can_polish) {
    return Goal { piece_count: fewest - 1, min_size: puzzle.min_size }
  }

  if can_polish { Goal { piece_count: fewest, min_size } } else { none }
}

// Drops the smallest pieces until the draft is within the goal. If it's then still a whole cut, the
// walker would only find that again, so it starts afresh.
fn Walker.cut_back_to<B: Bitboard>(edit self, overlays: Overlays<B>, goal: Goal) {
  while @draft.parts.find_min_by(part => part.size()) is some(at) {
    if @draft.parts.size <= goal.piece_count and @draft.parts[at].size() >= goal.min_size { break }
    @draft.drop(at)
  }

  if @draft.bare.is_empty() { @draft = draft.empty_draft(overlays) }
}

// Makes one random change around a bare square.
fn Walker.rework<B: Bitboard>(edit self, overlays: Overlays<B>, edit trial: Draft<B>, goal: Goal) {
  @budget.spend(prices.rework)
  target = pick(trial.bare, edit @rng)
  trial.shuffle(edit @rng)
  if @rng.chance(chance_to_annex) and trial.annex(overlays, target, goal.min_size, edit @budget) {
    return trial.spread(overlays, edit @budget)
  }

  var hole = @hole_around(overlays, target)
  if @rng.chance(chance_of_second_hole) {
    opposite = overlays.other_silhouette(target).within(trial.bare)
    hole.add_all(@hole_around(overlays, pick(opposite, edit @rng)))
  }

  if not trial.parts.is_empty() and @rng.chance(chance_to_drop) {
    trial.drop(@rng.below(trial.parts.size))
  }

  trial.carve(overlays, hole, goal.min_size, edit @budget)
  if trial.parts.size < goal.piece_count and @rng.chance(@role.chance_to_wedge) {
    _ = trial.wedge(overlays, target, goal.min_size, edit @rng, edit @budget)
  }

  if @rng.chance(chance_to_spread_first) { trial.spread(overlays, edit @budget) }
  var failures = 0
  while trial.parts.size < goal.piece_count
      and not trial.bare.is_empty()
      and failures < failed_fills_per_step {
    square = pick(trial.bare, edit @rng)
    if not trial.fill(overlays, square, goal.min_size, edit @rng, edit @budget) { failures += 1 }
  }

  trial.spread(overlays, edit @budget)
}

fn Walker.hole_around<B: Bitboard>(edit self, overlays: Overlays<B>, start: Int) -> B {
  size = 1 + @rng.below(2 + overlays.area / area_per_hole_square)
  draft.blob(overlays, start, overlays.all, size, edit @rng)
}

fn Walker.cost<B: Bitboard>(self, draft: Draft<B>) -> F64 {
  var total = piece_cost * F64(draft.parts.size)
  draft.bare.each_square(square => total += @costs[square])
  total
}

fn Walker.update_costs<B: Bitboard>(edit self) {
  @draft.bare.each_square(square => @costs[square] += cost_growth)
  @steps += 1
  if @steps % steps_between_decays == 0 {
    for edit cost in @costs { cost = 1.0 + (cost - 1.0) * cost_retention }
  }
}

// Greedy pieces tend to be lopsided. So this keeps a finished draft's moves, and has matching and
// backtracking share out the squares again.
fn Walker.even_out<B: Bitboard>(edit self, overlays: Overlays<B>) {
  parts = @draft.parts
  if @podium.piece_count() != parts.size { return }
  var again =
    plan.empty_plan(overlays, parts.size, @podium.size_to_reach(overlays.puzzle, parts.size))
  for part in parts {
    if not again.add(overlays, part.patch, pick(part.squares, edit @rng)) {
      panic("a draft's pieces overlap")
    }
  }

  var allowance = Budget.new(min(overlays_to_even_out, @budget.left()))
  if again.settle(overlays, edit allowance) {
    assign.offer_best(overlays, again, edit @podium, edit allowance)
  }

  @budget.spend(allowance.spent)
}
