// Why a move that's right for one square of a piece is right for all of it.
part of grid

// The same as `partner`, for claims.
pub spec fn Grid.across<n>(self, move: RingMove, square: Int) -> Int {
  opaque

  claim 0 <= result < spot_count

  cell = @cells[move.way].get(square) else return 128 * n
  side = Int(square >= 64 * n)
  @square_in[1 - side][(Int(cell) + Int(move.shifts[side])) % cell_count]
}

// The move lays some square on another, as `move_joining` has it do.
pub spec fn Grid.is_true<n>(self, move: RingMove) -> Bool {
  opaque

  claim if result { @is_sound() }
  claim every square: Int {
    if result and @all.holds(square) { @pairs_up(move, square) }
  } by {
    prove every trial: Trial {
      if @is_made_by(move, trial) { @pairs_up(move, square) }
    } by {
      partners_pair_up(self, move, trial, square)
    }
  }

  @is_sound() and any trial: Trial { @is_made_by(move, trial) }
}

spec fn Grid.pairs_up<n>(self, move: RingMove, square: Int) -> Bool {
  partner = @across(move, square)
  partner == 128 * n
    or (@all.holds(partner)
      and (partner < 64 * n) != (square < 64 * n)
      and @across(move, partner) == square)
}

spec fn Grid.is_made_by<n>(self, move: RingMove, trial: Trial) -> Bool {
  opaque

  claim if result {
    @has_room() and trial.is_within(@area) and move.way == trial.way.rank()
  }

  @has_room()
    and trial.is_within(@area)
    and move == @move_joining(u8(trial.way.rank()), @spot(0, trial.a), @spot(1, trial.b))
}

// The move's partners for a piece's squares are the answer's, and it lays no other square on them.
pub spec fn Grid.follows<n>(self, move: RingMove, answer: Answer, piece: Int) -> Bool {
  @is_true(move) and every square: Int {
    if @all.holds(square) {
      (@owner(answer, square) == piece) == (@owner(answer, @across(move, square)) == piece)
        and (@owner(answer, square) != piece or @across(move, square) == @mate(answer, square))
    }
  }
}

pub spec fn Grid.has_half<n>(self, side: Side, half: Half<n>) -> Bool {
  every square: Int {
    if half.holds(square) { @all.holds(64 * n * side + square) }
  }
}

// `partners` has got to word k, and has these bits of it left.
spec fn Grid.has_found<n>(
  self,
  move: RingMove,
  side: Side,
  squares: Half<n>,
  found: Board<n>,
  k: Int,
  left: u64,
) -> Bool {
  (every bit in 0..64 {
    if has_bit(left, bit) { squares.holds(64 * k + bit) }
  })
    and every square: Int {
      from = @across(move, square) - 64 * n * side
      if @is_true(move) and @has_half(side, squares) {
        found.holds(square)
          == (@all.holds(square)
            and squares.holds(from)
            and from < 64 * k + 64
            and not has_bit(left, from - 64 * k))
      }
    }
}

spec fn Grid.motion_of<n>(self, trial: Trial) -> Motion {
  require @has_room(), trial.is_within(@area)

  (from, to) = (trial.way.carry(@place_of(0, trial.a)), @place_of(1, trial.b))
  Motion { way: trial.way, shift: Place { x: to.x - from.x, y: to.y - from.y } }
}

spec fn Grid.lays_on<n>(self, motion: Motion, square: Int, other: Int) -> Bool {
  motion.carry(place_of(@puzzle, @to_plain(min(square, other))))
    == place_of(@puzzle, @to_plain(max(square, other)))
}

proof fn square_has_an_index<n>(grid: Grid<n>, square: Int) {
  require grid.is_sound(), grid.all.holds(square)

  spec side = Int(square >= 64 * n)
  spec index = grid.to_plain(square) - if side == 0 { 0 } else { grid.area }
  claim grid.has_room()
    and 0 <= index < grid.area
    and grid.spot(side, index) == square
    and grid.place_of(side, index) == place_of(grid.puzzle, grid.to_plain(square))

  unfold grid.is_sound()
}

proof fn partner_is_landing<n>(grid: Grid<n>, move: RingMove, trial: Trial, square: Int) {
  require grid.is_sound(), grid.is_made_by(move, trial), grid.all.holds(square)

  spec side = Int(square >= 64 * n)
  spec here = Trial {
    ..trial,
    side,
    index: grid.to_plain(square) - if side == 0 { 0 } else { grid.area },
  }

  spec partner = grid.across(move, square)
  claim here.is_within(grid.area) and grid.is_at(1 - side, partner, grid.landing(here))
  claim partner == 128 * n or (grid.all.holds(partner) and (partner < 64 * n) != (square < 64 * n))

  square_has_an_index(grid, square)

  prove every index in 0..grid.area { grid.all.holds(grid.spot(1 - side, index)) } by {
    prove grid.spot(1 - side, index)
      == grid.from_plain(index + if side == 0 { grid.area } else { 0 })
  }
}

proof fn partner_is_laid_on<n>(
  grid: Grid<n>,
  move: RingMove,
  trial: Trial,
  square: Int,
  other: Int,
) {
  require grid.is_sound(), grid.is_made_by(move, trial)
  require grid.all.holds(square), grid.all.holds(other), (other < 64 * n) != (square < 64 * n)
  claim (grid.across(move, square) == other) == grid.lays_on(grid.motion_of(trial), square, other)

  partner_is_landing(grid, move, trial, square)
  square_has_an_index(grid, square)
  square_has_an_index(grid, other)
  side = Int(square >= 64 * n)
  here = Trial {
    ..trial,
    side,
    index: grid.to_plain(square) - if side == 0 { 0 } else { grid.area },
  }

  is_there = grid.landing(here) == place_of(grid.puzzle, grid.to_plain(other))
  prove is_there == grid.lays_on(grid.motion_of(trial), square, other)
}

proof fn partners_pair_up<n>(grid: Grid<n>, move: RingMove, trial: Trial, square: Int) {
  require grid.is_sound(), grid.is_made_by(move, trial), grid.all.holds(square)
  claim grid.pairs_up(move, square)

  partner_is_landing(grid, move, trial, square)
  partner = grid.across(move, square)
  if partner == 128 * n { return }
  partner_is_laid_on(grid, move, trial, square, partner)
  partner_is_laid_on(grid, move, trial, partner, square)
}

pub proof fn joining_is_true<n>(grid: Grid<n>, way: Way, a: Int, b: Int) {
  require grid.is_sound(), grid.all.holds(a), grid.all.holds(b), a < 64 * n <= b

  spec move = grid.move_joining(way, a, b)
  claim grid.is_true(move)
  claim every other: RingMove {
    if other.way == way {
      (grid.across(other, a) == b) == (other.shifts[0] % cell_count == move.shifts[0] % cell_count)
    }
  }

  square_has_an_index(grid, a)
  square_has_an_index(grid, b)
  orientation = Orientation { is_flipped: way >= 4, turns: Int(way) % 4 }
  trial = Trial {
    way: orientation,
    a: grid.to_plain(a),
    b: grid.to_plain(b) - grid.area,
    side: 0,
    index: 0,
  }

  partner_is_laid_on(grid, move, trial, a, b)
  prove grid.across(move, a) == b
}

pub proof fn one_square_is_enough<n>(grid: Grid<n>, move: RingMove, answer: Answer, start: Int) {
  require grid.is_for(answer), grid.is_true(move), grid.all.holds(start)

  spec piece = grid.owner(answer, start)

  require move.way == answer.way(piece).rank(), grid.across(move, start) == grid.mate(answer, start)

  claim grid.follows(move, answer, piece)

  prove every trial: Trial {
    every square: Int {
      if grid.is_made_by(move, trial) and grid.owner(answer, square) == piece {
        grid.across(move, square) == grid.mate(answer, square)
      }
    }
  } by {
    mate_is_laid_on(grid, answer, start)
    mate_is_laid_on(grid, answer, square)
    partner_is_laid_on(grid, move, trial, start, grid.mate(answer, start))
    prove grid.motion_of(trial) == answer.tiles[piece].motion
  }

  prove every square: Int {
    if grid.all.holds(square) {
      grid.owner(answer, grid.mate(answer, square)) == grid.owner(answer, square)
    }
  } by {
    spots_pair_up(grid, answer, square)
  }
}

proof fn mate_is_laid_on<n>(grid: Grid<n>, answer: Answer, square: Int) {
  require grid.is_for(answer), grid.all.holds(square)

  spec mate = grid.mate(answer, square)
  claim grid.all.holds(mate) and (mate < 64 * n) != (square < 64 * n)
  claim grid.lays_on(answer.tiles[grid.owner(answer, square)].motion, square, mate)

  spots_pair_up(grid, answer, square)
  squares_pair_up(answer, grid.to_plain(square))
}
