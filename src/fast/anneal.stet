// The local search of ../anneal.stet, step for step, on the fast boards.
import random { Rng }
import ../anneal as plain { Goal, Role }
import ../budget { Budget }
import ../podium { Podium }
import ./assign
import ./board { Board }
import ./draft { Draft, blob, pick }
import ./fitter { Candidates, Fitter }
import ./grid { Grid, PlainBoard }
import ./patches { Patches }
import ./plan { Plan }

// What a walker keeps from one round to the next.
type Walker<n> {
  role: Role,
  rng: Rng,
  draft: Draft<n>,
  costs: [F64; 128 * n],
  podium: Podium<PlainBoard>,
  budget: Budget = Budget.new(0),
  steps: Int = 0,
}

type Tables<n> { grid: read Grid<n>, patches: read Patches<n>, fitter: read Fitter<n> }

// Space to work in.
type Scratch<n> { trial: Draft<n>, order: [u8; 64 * n], candidates: Candidates<n> }

pub fn improve<n>(
  grid: Grid<n>,
  patches: Patches<n>,
  at_least: Int,
  seed: Int,
  edit best: Podium<PlainBoard>,
  edit budget: Budget,
) {
  fitter = Fitter.new(grid, patches)
  var walkers = List.filled_by(plain.roles.size, index => Walker {
    role: plain.roles[index],
    rng: random.stream(seed, index),
    draft: Draft.new(grid),
    costs: [1.0; 128 * n],
    podium: best,
  })

  for round in 0..plain.round_count {
    if round > 0 and budget.is_spent() { break }
    share = max(1, budget.left() / (plain.round_count - round) / plain.roles.size)
    walkers.parallel_each((_, edit walker) => {
      // Working on a copy keeps each core off its neighbors' cache lines.
      var own = Walker { ..walker, podium: best, budget: Budget.new(share) }
      own.walk(Tables { grid, patches, fitter }, at_least)
      walker = own
    })

    for walker in walkers {
      best.merge(grid.puzzle, walker.podium)
      budget.spend(walker.budget.spent)
    }
  }
}

simd fn Walker.walk<n>(edit self, tables: Tables<n>, at_least: Int) {
  grid = tables.grid
  var scratch = Scratch {
    trial: Draft.new(grid),
    order: [u8(0); 64 * n],
    candidates: Candidates.new<n>(),
  }

  while not @budget.is_spent() {
    goal = plain.next_goal(@role, @podium, grid.puzzle, at_least) else return
    @cut_back_to(grid, goal)
    while not @draft.bare.is_empty() {
      if @budget.is_spent() { return }
      @rework(tables, edit scratch, goal)
      if @accepts(scratch.trial) { swap(edit scratch.trial, edit @draft) }
      @update_costs()
    }

    @budget.spend(grid.area)
    @podium.offer(grid.puzzle, @draft.parts().map(part => grid.plain(part.squares)))
    @even_out(grid, tables.patches)
  }
}

fn Walker.cut_back_to<n>(edit self, grid: Grid<n>, goal: Goal) {
  while @draft.parts().find_min_by(part => part.size()) is some(at) {
    if @draft.size <= goal.piece_count and @draft.parts()[at].size() >= goal.min_size { break }
    @draft.drop(at)
  }

  if @draft.bare.is_empty() { @draft = Draft.new(grid) }
}

// Makes the trial a copy of the draft, with one random change around a bare square.
inline fn Walker.rework<n>(edit self, tables: Tables<n>, edit scratch: Scratch<n>, goal: Goal) {
  (grid, patches) = (tables.grid, tables.patches)
  edit trial = scratch.trial
  @budget.spend(4)
  target = pick(@draft.bare, edit @rng)
  trial.shuffle_from(@draft, edit scratch.order, edit @rng)
  if @rng.chance(plain.chance_to_annex)
      and trial.annex(grid, patches, target, goal.min_size, edit @budget) {
    return trial.spread(grid, patches, edit @budget)
  }

  var hole = @hole_around(grid, target)
  if @rng.chance(plain.chance_of_second_hole) {
    side = 1 - grid.side(target)
    opposite = trial.bare.half(side)
    hole = hole.plus(@hole_around(grid, 64 * n * side + opposite.nth(@rng.below(opposite.count()))))
  }

  if trial.size > 0 and @rng.chance(plain.chance_to_drop) { trial.drop(@rng.below(trial.size)) }
  trial.carve(grid, hole, goal.min_size, edit @budget)
  if trial.size < goal.piece_count and @rng.chance(@role.chance_to_wedge) {
    _ = trial.wedge(grid, patches, target, goal.min_size, edit @rng, edit @budget)
  }

  has_spread = @rng.chance(plain.chance_to_spread_first)
  if has_spread { trial.spread(grid, patches, edit @budget) }
  var failures = 0
  while trial.size < goal.piece_count
      and not trial.bare.is_empty()
      and failures < plain.failed_fills_per_step {
    square = pick(trial.bare, edit @rng)
    is_filled = trial.fill(
      grid,
      patches,
      tables.fitter,
      square,
      goal.min_size,
      edit scratch.candidates,
      edit @rng,
      edit @budget,
    )
    failures += Int(not is_filled)
  }

  // A fill frees no square, and its piece has all that it can get to.
  if has_spread {
    trial.charge_for_spread(patches, edit @budget)
  } else {
    trial.spread(grid, patches, edit @budget)
  }
}

inline fn Walker.hole_around<n>(edit self, grid: Grid<n>, start: Int) -> Board<n> {
  size = 1 + @rng.below(2 + grid.area / plain.area_per_hole_square)
  blob(grid, start, grid.all, size, edit @rng)
}

// The tolerance is never negative, so it's only worked out for a trial that costs more.
inline fn Walker.accepts<n>(edit self, trial: Draft<n>) -> Bool {
  luck = @rng.float()
  if trial.size == @draft.size and trial.bare == @draft.bare { return true }
  (after, before) = (@cost(trial), @cost(@draft))
  after <= before or after <= before + -plain.temperature * luck.ln()
}

inline fn Walker.cost<n>(self, draft: Draft<n>) -> F64 {
  var total = plain.piece_cost * F64(draft.size)
  draft.bare.each_square(square => total += @costs[square])
  total
}

inline fn Walker.update_costs<n>(edit self) {
  @draft.bare.each_square(square => @costs[square] += plain.cost_growth)
  @steps += 1
  if @steps % plain.steps_between_decays == 0 {
    for edit cost in @costs { cost = 1.0 + (cost - 1.0) * plain.cost_retention }
  }
}

fn Walker.even_out<n>(edit self, grid: Grid<n>, patches: Patches<n>) {
  parts = @draft.parts()
  if @podium.piece_count() != parts.size { return }
  var again = Plan.new<n>(parts.size, @podium.size_to_reach(grid.puzzle, parts.size))
  var before = copy again
  for part in parts {
    swap(edit again, edit before)
    if not again.follow(grid, patches, before, part.patch, pick(part.squares, edit @rng)) {
      panic("a draft's pieces overlap")
    }
  }

  var allowance = Budget.new(min(plain.overlays_to_even_out, @budget.left()))
  if again.settle(grid, patches, edit allowance) {
    assign.offer_best(grid, patches, again, edit @podium, edit allowance)
  }

  @budget.spend(allowance.spent)
}
