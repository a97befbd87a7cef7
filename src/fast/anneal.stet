// The local search of ../anneal.stet, step for step, on the fast boards.
import parallel
import random { Rng }
import ../anneal as plain { Goal, Role }
import ../budget { Budget }
import ../podium { Podium }
import ../prices
import ./assign
import ./board { Board }
import ./draft { Draft, blob, pick }
import ./fitter { Candidates, Fitter }
import ./grid { Grid, PlainBoard, Spot, spot_count }
import ./patches { Patches }
import ./plan { Plan }

const turns_per_round = 16

// A shorter turn than this, in overlays, wouldn't be worth handing to another core.
const min_turn = 10_000

// What a walker keeps from one turn to the next.
type Walker<n> {
  index: Int,
  role: Role,
  rng: Rng,
  draft: Draft<n>,
  bare: BareSquares<n>,
  costs: [F64; spot_count],
  podium: Podium<PlainBoard>,
  budget: Budget = Budget.new(0),
  goal: Goal? = none,
  steps: Int = 0,
}

// A list of the draft's bare squares, which change far less often than they're read. Each
// silhouette has half of them.
type BareSquares<n> { squares: [Spot; 128 * n], size: Int }

inline fn BareSquares.list<n>(self) -> [Spot] { @squares[..@size] }

fn BareSquares.set_to<n>(edit self, bare: Board<n>) {
  var size = 0
  bare.each_square(square => {
    @squares[size] = Spot(square)
    size += 1
  })

  @size = size
}

type Tables<n> { grid: read Grid<n>, patches: read Patches<n>, fitter: read Fitter<n> }

// Space to work in.
type Scratch<n> { trial: Draft<n>, order: [u8; 64 * n], candidates: Candidates<n> }

pub fn improve<n>(
  grid: Grid<n>,
  patches: Patches<n>,
  at_least: Int,
  seed: Int,
  edit best: Podium<PlainBoard>,
  edit budget: Budget,
) {
  fitter = Fitter.new(grid, patches)
  var walkers = List.filled_by(plain.roles.size, index => Walker {
    index,
    role: plain.roles[index],
    rng: random.stream(seed, index),
    draft: Draft.new(grid),
    costs: [1.0; spot_count],
    bare: BareSquares { squares: [Spot(0); 128 * n], size: 0 },
    podium: best,
  })

  for round in 0..plain.round_count {
    if round > 0 and budget.is_spent() { break }
    share = max(1, budget.left() / (plain.round_count - round) / plain.roles.size)
    for edit walker in walkers {
      (walker.podium, walker.budget, walker.goal) = (best, Budget.new(share), none)
    }

    walkers =
      run_round(grid, patches, fitter, at_least, walkers, max(min_turn, share / turns_per_round))
    for walker in walkers {
      best.merge(grid.puzzle, walker.podium)
      budget.spend(walker.budget.spent)
    }
  }
}

type Round<n> { waiting: Deque<Walker<n>>, finished: List<Walker<n>> }

// Some walkers take longer than others to spend the same budget. So they take short turns, and no
// core is idle for long. A walker goes on just where it left off, so the turns don't change its
// path.
fn run_round<n>(
  grid: Grid<n>,
  patches: Patches<n>,
  fitter: Fitter<n>,
  at_least: Int,
  take walkers: List<Walker<n>>,
  turn: Int,
) -> List<Walker<n>> {
  var round = Round { waiting: Deque<Walker<n>>(), finished: [] }
  for walker in take walkers { round.waiting.push_back(walker) }
  round = parallel.work_through(
    round,
    at_once: plain.roles.size,
    next: (edit agenda) => agenda.waiting.pop_front(),
    run: (take walker) => {
      has_more = walker.walk(Tables { grid, patches, fitter }, at_least, walker.budget.spent + turn)
      (walker, has_more)
    },
    finish: (edit agenda, take outcome) => {
      (walker, has_more) = take outcome
      if has_more { agenda.waiting.push_back(walker) } else { agenda.finished.push(walker) }
    },
  )

  round.finished.sort_by(walker => walker.index)
  take round.finished
}

// Walks until the budget is spent, or until about `pause_at` of it is. Returns true if it only
// paused.
simd fn Walker.walk<n>(edit self, tables: Tables<n>, at_least: Int, pause_at: Int) -> Bool {
  grid = tables.grid
  var scratch = Scratch {
    trial: Draft.new(grid),
    order: [u8(0); 64 * n],
    candidates: Candidates.new<n>(),
  }

  while not @budget.is_spent() {
    goal = @goal else (@set_goal(grid, at_least) else return false)
    while @bare.size > 0 {
      if @budget.is_spent() { return false }
      if @budget.spent >= pause_at { return true }
      @rework(tables, edit scratch, goal)
      if @accepts(scratch.trial) {
        if scratch.trial.bare != @draft.bare { @bare.set_to(scratch.trial.bare) }
        swap(edit scratch.trial, edit @draft)
      }

      @update_costs()
    }

    @goal = none
    @podium.offer(grid.puzzle, @draft.parts().map(part => grid.plain(part.squares)), edit @budget)
    @even_out(grid, tables.patches)
  }

  false
}

// Returns none if no better cut is possible.
fn Walker.set_goal<n>(edit self, grid: Grid<n>, at_least: Int) -> Goal? {
  goal = try plain.next_goal(@role, @podium, grid.puzzle, at_least)
  @cut_back_to(grid, goal)
  @bare.set_to(@draft.bare)
  @goal = goal
  goal
}

fn Walker.cut_back_to<n>(edit self, grid: Grid<n>, goal: Goal) {
  while @draft.parts().find_min_by(part => part.size()) is some(at) {
    if @draft.size <= goal.piece_count and @draft.parts()[at].size() >= goal.min_size { break }
    @draft.drop(at)
  }

  if @draft.bare.is_empty() { @draft = Draft.new(grid) }
}

// Makes the trial a copy of the draft, with one random change around a bare square.
inline fn Walker.rework<n>(edit self, tables: Tables<n>, edit scratch: Scratch<n>, goal: Goal) {
  (grid, patches) = (tables.grid, tables.patches)
  edit trial = scratch.trial
  @budget.spend(prices.rework)
  target = @bare.squares[@rng.below(@bare.size)]
  trial.shuffle_from(@draft, edit scratch.order, edit @rng)
  if @rng.chance(plain.chance_to_annex)
      and trial.annex(grid, patches, target, goal.min_size, edit @budget) {
    return trial.spread(grid, patches, edit @budget)
  }

  var hole = @hole_around(grid, target)
  if @rng.chance(plain.chance_of_second_hole) {
    half = @bare.size / 2
    opposite = @bare.squares[half * (1 - grid.side(target)) + @rng.below(half)]
    hole = hole.plus(@hole_around(grid, opposite))
  }

  if trial.size > 0 and @rng.chance(plain.chance_to_drop) { trial.drop(@rng.below(trial.size)) }
  trial.carve(grid, patches, hole, goal.min_size, edit @budget)
  if trial.size < goal.piece_count and @rng.chance(@role.chance_to_wedge) {
    _ = trial.wedge(grid, patches, target, goal.min_size, edit @rng, edit @budget)
  }

  has_spread = @rng.chance(plain.chance_to_spread_first)
  if has_spread { trial.spread(grid, patches, edit @budget) }
  var failures = 0
  while trial.size < goal.piece_count
      and not trial.bare.is_empty()
      and failures < plain.failed_fills_per_step {
    square = pick(trial.bare, edit @rng)
    is_filled = trial.fill(
      grid,
      patches,
      tables.fitter,
      square,
      goal.min_size,
      edit scratch.candidates,
      edit @rng,
      edit @budget,
    )
    failures += Int(not is_filled)
  }

  // A fill frees no square, and its piece has all that it can get to.
  if has_spread {
    trial.charge_for_spread(patches, edit @budget)
  } else {
    trial.spread(grid, patches, edit @budget)
  }
}

inline fn Walker.hole_around<n>(edit self, grid: Grid<n>, start: Int) -> Board<n> {
  size = 1 + @rng.below(2 + grid.area / plain.area_per_hole_square)
  blob(grid, start, grid.all, size, edit @rng)
}

// The tolerance is never negative, so it's only worked out for a trial that costs more.
inline fn Walker.accepts<n>(edit self, trial: Draft<n>) -> Bool {
  luck = @rng.float()
  if trial.size == @draft.size and trial.bare == @draft.bare { return true }
  var after = plain.piece_cost * F64(trial.size), before = plain.piece_cost * F64(@draft.size)
  trial.bare.each_square(square => after += @costs[square])
  for square in @bare.list() { before += @costs[square] }
  after <= before or after <= before + -plain.temperature * luck.ln()
}

inline fn Walker.update_costs<n>(edit self) {
  for square in @bare.list() { @costs[square] += plain.cost_growth }
  @steps += 1
  if @steps % plain.steps_between_decays == 0 {
    for edit cost in @costs[..128 * n] { cost = 1.0 + (cost - 1.0) * plain.cost_retention }
  }
}

fn Walker.even_out<n>(edit self, grid: Grid<n>, patches: Patches<n>) {
  parts = @draft.parts()
  if @podium.piece_count() != parts.size { return }
  var again = Plan.new<n>(parts.size, @podium.size_to_reach(grid.puzzle, parts.size))
  var before = copy again
  for part in parts {
    swap(edit again, edit before)
    if not again.follow(grid, patches, before, part.patch, pick(part.squares, edit @rng)) {
      panic("a draft's pieces overlap")
    }
  }

  var allowance = Budget.new(min(plain.overlays_to_even_out, @budget.left()))
  if again.settle(grid, patches, edit allowance) {
    assign.offer_best(grid, patches, again, edit @podium, edit allowance)
  }

  @budget.spend(allowance.spent)
}
