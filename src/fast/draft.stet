// A cut in the making. Each edit does what it does in ../draft.stet, and spends the same budget.
import random { Rng }
import ../budget { Budget }
import ../prices
import ./board { Board, Half, Side }
import ./fitter { Candidates, Fitter }
import ./grid { Grid, RingMove }
import ./patches { PatchId, Patches }

// `rim` has every square of the patch that's in the piece or beside it. It may also have some that
// used to be.
pub type Part<n> {
  pub readonly squares: Board<n>,
  rim: Board<n>,
  move: RingMove,
  pub readonly patch: PatchId,
}

// The parts are the first `size` items of `storage`, which has as many as a cut can.
pub type Draft<n> { storage: List<Part<n>>, pub readonly size: Int, pub readonly bare: Board<n> }

pub fn Draft.new<n>(grid: Grid<n>) -> Draft<n> {
  nothing = Board.empty<n>()
  unused = Part {
    squares: nothing,
    rim: nothing,
    move: RingMove { shifts: [0, 0], way: 0 },
    patch: 0,
  }

  Draft { storage: List.filled(grid.puzzle.most_pieces(), unused), size: 0, bare: grid.all }
}

pub inline fn Draft.parts<n>(self) -> [Part<n>] { @storage[..@size] }
pub inline fn Part.size<n>(self) -> Int { @squares.half(0).count() }

// Makes this a copy of `other`, with its parts in a random order. `order` is space to work in.
pub inline fn Draft.shuffle_from<n>(edit self, other: Draft<n>, edit order: [u8], edit rng: Rng) {
  parts = other.parts()
  edit places = order[..parts.size]
  for at in 0..parts.size { places[at] = u8(at) }
  rng.shuffle(edit places)
  for at, place in places { @storage[at] = parts[place] }
  (@size, @bare) = (other.size, other.bare)
}

pub inline fn Draft.drop<n>(edit self, at: Int) { @bare = @bare.plus(@remove(at).squares) }

pub simd fn Draft.carve<n>(
  edit self,
  grid: Grid<n>,
  patches: Patches<n>,
  hole: Board<n>,
  min_size: Int,
  edit budget: Budget,
) {
  for at in reverse 0..@size {
    if not @storage[at].squares.meets(hole) { continue }
    budget.spend(prices.carve)
    (squares, patch) = (@storage[at].squares, @storage[at].patch)
    var kept = squares.without(hole).without(patches.mirror(grid, patch, squares.within(hole)))
    left = kept.half(0)
    largest = largest_region(grid, left, min_size)
    if largest.is_empty() {
      @drop(at)
      continue
    }

    if largest != left {
      lost = Board.of(left.without(largest), Half.empty<n>())
      kept = kept.without(lost).without(patches.mirror(grid, patch, lost))
    }

    @bare = @bare.plus(squares.without(kept))
    @storage[at].squares = kept
  }
}

pub simd fn Draft.spread<n>(edit self, grid: Grid<n>, patches: Patches<n>, edit budget: Budget) {
  var bare = copy @bare, tried = 0
  for edit part in @storage[..@size] {
    patch = patches.squares[part.patch]
    tried += Int(patch.meets(bare))
    touching = part.rim.within(bare)
    if not (touching.half(0).is_empty() | touching.half(1).is_empty()) {
      part.grow(grid, patch, edit bare)
    }
  }

  @bare = bare
  budget.spend(prices.growth * tried)
}

// Spends what `spread` would, when no piece can grow.
pub inline fn Draft.charge_for_spread<n>(self, patches: Patches<n>, edit budget: Budget) {
  var tried = 0
  for part in @parts() { tried += Int(patches.squares[part.patch].meets(@bare)) }
  budget.spend(prices.growth * tried)
}

pub inline fn Draft.annex<n>(
  edit self,
  grid: Grid<n>,
  patches: Patches<n>,
  square: Int,
  min_size: Int,
  edit budget: Budget,
) -> Bool {
  beside = grid.beside(square)
  at = @parts().find_where(part => part.rim.has(square) & beside.meets(part.squares))
    else return false
  var part = @remove(at)
  partner = grid.partner(part.move, square)
  pair = grid.only(square).plus(grid.only(partner))
  @carve(grid, patches, pair, min_size, edit budget)
  part.squares = part.squares.plus(pair)
  part.rim = part.rim.plus(beside.plus(grid.beside(partner)).within(patches.squares[part.patch]))
  @push(part)
  true
}

pub simd fn Draft.wedge<n>(
  edit self,
  grid: Grid<n>,
  patches: Patches<n>,
  square: Int,
  min_size: Int,
  edit rng: Rng,
  edit budget: Budget,
) -> Bool {
  holders = patches.count_holders(square, patches.at_least(min_size))
  budget.spend(prices.wedge(holders))
  if holders == 0 { return false }
  patch = patches.nth_holder(square, rng.below(holders))
  side = grid.side(square)
  squares = blob(grid, square, patches.squares[patch], min_size, edit rng)
  part = new_part(grid, patches, patch, side, squares.half(side))
  @carve(grid, patches, part.squares, min_size, edit budget)
  @push(part)
  true
}

pub simd fn Draft.fill<n>(
  edit self,
  grid: Grid<n>,
  patches: Patches<n>,
  fitter: Fitter<n>,
  square: Int,
  min_size: Int,
  edit candidates: Candidates<n>,
  edit rng: Rng,
  edit budget: Budget,
) -> Bool {
  side = grid.side(square)
  room = grid.flood(side, grid.only(square).half(side), @bare.half(side))
  if room.count() < min_size {
    budget.spend(prices.fill(tested: 0))
    return false
  }

  fit = fitter.best_fit(
    grid,
    patches,
    @bare,
    room,
    square,
    min_size,
    edit candidates,
    edit rng,
    edit budget,
  ) else return false
  @push(new_part(grid, patches, fit.patch, side, fit.squares))
  true
}

pub simd fn blob<n>(
  grid: Grid<n>,
  start: Int,
  region: Board<n>,
  size: Int,
  edit rng: Rng,
) -> Board<n> {
  side = grid.side(start)
  var left = region.without(grid.only(start)).half(side)
  var rim = grid.beside(start).half(side).within(left)
  for _ in 1..size {
    if rim.is_empty() { break }
    square = 64 * n * side + rim.nth(rng.below(rim.count()))
    left = left.without(grid.only(square).half(side))
    rim = rim.plus(grid.beside(square).half(side)).within(left)
  }

  squares = region.half(side).without(left)
  if side == 0 { Board.of(squares, Half.empty<n>()) } else { Board.of(Half.empty<n>(), squares) }
}

pub inline fn pick<n>(squares: Board<n>, edit rng: Rng) -> Int {
  squares.nth(rng.below(squares.count()))
}

inline fn Draft.push<n>(edit self, part: Part<n>) {
  @storage[@size] = part
  @size += 1
  @bare = @bare.without(part.squares)
}

// The last part moves into its place.
inline fn Draft.remove<n>(edit self, at: Int) -> Part<n> {
  part = copy @storage[at]
  @size -= 1
  @storage[at] = @storage[@size]
  part
}

inline fn new_part<n>(
  grid: Grid<n>,
  patches: Patches<n>,
  patch: Int,
  side: Side,
  half: Half<n>,
) -> Part<n> {
  move = patches.moves[patch]
  var squares = Board.empty<n>(), rim = Board.empty<n>()
  half.each_square(at => {
    square = 64 * n * side + at
    partner = grid.partner_from(move, side, square)
    squares = squares.plus(grid.only(square)).plus(grid.only(partner))
    rim = rim.plus(grid.beside(square)).plus(grid.beside(partner))
  })

  Part { squares, rim: rim.within(patches.squares[patch]).plus(squares), move, patch: u16(patch) }
}

// Takes each pair of bare squares that the piece can get to. The next square is kept out of
// vectors, since each step has to wait for it.
inline fn Part.grow<n>(edit self, grid: Grid<n>, patch: Board<n>, edit bare: Board<n>) {
  var untried = patch.within(bare), gained = Board.empty<n>()
  loop {
    for k in 0..n {
      var waiting = @rim.words[k] & untried.words[k]
      while waiting != 0 {
        square = 64 * k + waiting.trailing_zeros()
        waiting &= waiting - 1
        partner = grid.partner_from(@move, 0, square)
        pair = grid.only(square).plus(grid.only(partner))
        if not bare.has(partner) {
          untried = untried.without(pair)
        } else if grid.beside(square).meets(@squares) {
          (@squares, gained, untried) =
            (@squares.plus(pair), gained.plus(pair), untried.without(pair))
          @rim = @rim.plus(grid.beside(square).plus(grid.beside(partner)).within(patch))
        } else {
          @rim = @rim.without(pair)
        }
      }
    }

    if @rim.within(untried).half(0).is_empty() { break }
  }

  bare = bare.without(gained)
}

// Returns the first of the largest connected parts, or no squares if it's smaller than `min_size`.
inline fn largest_region<n>(grid: Grid<n>, squares: Half<n>, min_size: Int) -> Half<n> {
  var left = copy squares, largest = Half.empty<n>(), to_beat = min_size - 1
  while left.count() > to_beat {
    region = grid.flood_from_top(left)
    left = left.without(region)
    if region.count() > to_beat { (largest, to_beat) = (region, region.count()) }
  }

  largest
}
