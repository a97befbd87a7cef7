// Where the squares of both silhouettes lie: which are neighbors, and where a move carries each.
part proofs/rings, proofs/numbers, proofs/partners, proofs/floods

import ../answer {
  Answer, are_neighbors, piece_holds_together, piece_is_large_enough, place_of, squares_pair_up,
}
import ../counting { is_distinct, no_more_than }
import ../bitboard { Bitboard, Fixed, pop_bit }
import ../cut { Puzzle, is_beside }
import ../moves { Motion, Orientation }
import ../shape { Place, Shape, Square }
import ./board { Board, Half, Side }

// Each silhouette lies on a ring of this many cells, so a sum of cells is meant to wrap around.
// They can't share a ring, since a square that misses one silhouette could then land on the other.
pub const cell_count = 1 << 13

// A move, as it acts on the rings. `way` is an orientation's place in `moves.orientations`. A
// square's partner is in the cell that's `shifts[side]` on from where that orientation puts it.
pub data RingMove { shifts: [u16; 2], way: Way }
pub type Way = u8 where it < way_count

// There are four turns, each with a flip and without.
pub const way_count = 8

pub type WordSize = Int where 0 <= it <= 64

// A square's number, or 128 * n for no square. A table of `spot_count` entries has room for any,
// even on the largest board, so looking one up needs no check.
pub type Spot = u16 where it < spot_count
pub const spot_count = 128 * max_words + 1

// The largest board has this many words for each silhouette.
const max_words = 4

// A run may start at any bit of a word, and end just past the last.
const run_ends_per_word = 64 + 1

pub type PlainBoard = Fixed<2 * max_words>

// Each silhouette's squares are in reading order, and are shared evenly among its words, so that a
// word is a band across the silhouette.
pub type Grid<n> {
  pub readonly puzzle: Puzzle,
  pub readonly area: Int,
  pub readonly per_word: WordSize,
  pub readonly all: Board<n>,
  singles: [Board<n>; spot_count],
  neighbors: [Board<n>; spot_count],
  links: Board<n>,  // The squares whose neighbor to the right is the next bit in the word.

  // A *run* is some squares in a row that are joined by links. No two of them share any other
  // neighbor, so all those neighbors are the XOR of two entries here: [side][word][bit] is the XOR
  // of those of the word's squares below that bit.
  beside_runs: [[[Half<n>; run_ends_per_word]; n]; 2],
  stride: Int,
  cells: [[u16; spot_count]; way_count],
  square_in: [[Spot; cell_count]; 2],
}

// Is there room for the silhouettes' boxes on the rings?
pub fn has_room_for(puzzle: Puzzle) -> Bool { stride_for(puzzle) <= cell_count.isqrt() }

// A move that lays any square on the other silhouette leaves the rest within this distance of every
// square there. So none of them can land on a wrong one by wrapping around.
fn stride_for(puzzle: Puzzle) -> Int {
  max(puzzle.first.width, puzzle.first.height) + max(puzzle.second.width, puzzle.second.height)
}

pub fn Grid.new<n>(puzzle: Puzzle) -> Box<Grid<n>> {
  require puzzle.first.area() == puzzle.second.area(), puzzle.first.area() <= 64 * n
  claim result.puzzle == puzzle
    and result.has_rings()
    and result.finds_partners()
    and result.is_sound()

  if not has_room_for(puzzle) { panic("the silhouettes are too wide for the fast search") }
  nothing = Board.empty<n>()
  var grid = Box.of(Grid<n> {
    puzzle,
    area: puzzle.first.area(),
    per_word: puzzle.first.area().ceil_div(n),
    all: nothing,
    singles: [nothing; spot_count],
    neighbors: [nothing; spot_count],
    links: nothing,
    beside_runs: [[[Half.empty<n>(); run_ends_per_word]; n]; 2],
    stride: stride_for(puzzle),
    cells: [[u16(0); spot_count]; way_count],
    square_in: [[Spot(128 * n); cell_count]; 2],
  })

  grid.add_silhouette(0, puzzle.first)
  grid.add_silhouette(1, puzzle.second)
  proof rings_find_partners(grid)
  proof spots_are_the_squares(grid)
  if not grid.check_runs() { panic("two squares of a run share a neighbor") }
  grid
}

// Returns the number of the square that's at this place in a silhouette's list.
pub inline fn Grid.number<n>(self, side: Side, index: Int) -> Int {
  64 * (n * side + index / @per_word) + index % @per_word
}

// Does the opposite, for a square of a Half.
pub inline fn Grid.index<n>(self, square: Int) -> Int { (square >> 6) * @per_word + (square & 63) }

// Numbers a board's squares as the plain search and the podium do.
pub fn Grid.plain<n>(self, squares: Board<n>) -> PlainBoard {
  var board = PlainBoard.with_room(2 * @area)
  for side in 0..2 {
    squares.half(side).each_square(square => board.add(@area * side + @index(square)))
  }

  board
}

pub inline fn Grid.side<n>(self, square: Int) -> Side { Int(square >= 64 * n) }

pub inline fn Grid.only<n>(self, square: Int) -> Board<n> {
  claim every other: Int {
    if @is_sound() {
      result.holds(other) == (other == square and @all.holds(square))
    }
  }

  @singles[square]
}

pub inline fn Grid.beside<n>(self, square: Int) -> Board<n> { @neighbors[square] }

// Returns the move that lays square a of the first silhouette on square b of the second.
pub inline fn Grid.move_joining<n>(self, way: Way, a: Int, b: Int) -> RingMove {
  RingMove { way, shifts: [@home(b) -% @cells[way][a], @home(a) -% @cells[way][b]] }
}

// Returns where a move lays a square, which may be on no square at all.
pub inline fn Grid.partner<n>(self, move: RingMove, square: Int) -> Spot {
  claim result == @across(move, square)

  @partner_from(move, @side(square), square)
}

// This is quicker where the side is known.
pub inline fn Grid.partner_from<n>(self, move: RingMove, side: Side, square: Int) -> Spot {
  claim if side == Int(square >= 64 * n) { result == @across(move, square) }

  @square_in[1 - side][(Int(@cells[move.way][square]) + Int(move.shifts[side])) % cell_count]
}

pub inline fn Grid.with_partners<n>(self, move: RingMove, squares: Board<n>) -> Board<n> {
  claim every square: Int {
    if @is_true(move) and @all.includes(squares) {
      result.holds(square)
        == (squares.holds(square) or (@all.holds(square) and squares.holds(@across(move, square))))
    }
  }

  squares.plus(@partners(move, 0, squares.half(0))).plus(@partners(move, 1, squares.half(1)))
}

pub inline fn Grid.partners<n>(self, move: RingMove, side: Side, squares: Half<n>) -> Board<n> {
  claim every square: Int {
    if @is_true(move) and @has_half(side, squares) {
      result.holds(square)
        == (@all.holds(square) and squares.holds(@across(move, square) - 64 * n * side))
    }
  }

  var found = Board.empty<n>()
  for k in 0..n {
    invariant @has_found(move, side, squares, found, k, squares.words.get(k) else 0)

    var left = squares.words[k]
    while left != 0 {
      invariant @has_found(move, side, squares, found, k, left)

      square = 64 * (n * side + k) + pop_bit(edit left)
      found = found.plus(@only(@partner_from(move, side, square)))
    }
  }

  found
}

// Returns the squares of `region` that are joined to `start`, which has to be within it.
pub inline fn Grid.flood<n>(self, side: Side, start: Half<n>, region: Half<n>) -> Half<n> {
  claim region.includes(result) and result.includes(region.within(start))
  claim if side == 0 and @is_sound() { @is_closed(result, region) }

  region.without(@unreached(side, start, region))
}

// Does the same from the lowest square, in the first silhouette. Most of the way is downward, so it
// first goes through the runs in order, where no step has to wait to learn what the next one is.
pub inline fn Grid.flood_from_top<n>(self, region: Half<n>) -> Half<n> {
  claim if @is_sound() { @is_closed(result, region) }

  var left = copy region, touched = region.lowest()
  for k in 0..n {
    invariant if @is_sound() { @has_spread(region, left, touched) }
    invariant every j in k..n { left.words[j] == region.words[j] }

    word = region.words[k]
    links = @links.words[k] & word & (word >> 1)
    var firsts = word & ~(links <<% 1), lasts = word & ~links
    var touched_here = touched.words[k], reached: u64 = 0
    spec var done = u64(0)
    while firsts != 0 {
      // The lowest bits of `firsts` and `lasts` are always the ends of the same run.
      invariant are_runs_left(word, links, done, firsts, lasts)

      invariant if @is_sound() {
        @has_spread(region, with_word(left, k, word & ~reached), touched)
      }

      (from, to) = (
        @beside_runs[0][k][firsts.trailing_zeros()],
        @beside_runs[0][k][(lasts | (1 << 63)).trailing_zeros() + 1],
      )
      run = (lasts ^ (lasts -% 1)) & (firsts | (0 -% firsts))
      spec low = firsts.trailing_zeros()
      spec high = (lasts | (1 << 63)).trailing_zeros()
      spec touched_before = touched
      spec left_before = with_word(left, k, word & ~reached)
      proof next_run_is_whole(word, links, done, firsts, lasts)
      spec done = lasts ^ (lasts -% 1)
      is_reached = 0 -% u64(Int(run & touched_here != 0))
      touched_here |= (from.words[k] ^ to.words[k]) & is_reached
      reached |= run & is_reached
      for j in 0..n {
        touched.words[j] |= (from.words[j] ^ to.words[j]) & is_reached
      }

      proof if @is_sound() and is_reached != 0 {
        run_is_spread_from(
          self,
          region,
          Wave { left: left_before, touched: touched_before },
          Wave { left: with_word(left, k, word & ~reached), touched },
          k,
          low,
          high,
        )
      }

      (firsts, lasts) = (firsts & (firsts - 1), lasts & (lasts -% 1))
    }

    left.words[k] = word & ~reached
  }

  region.without(@unreached(0, touched, left))
}

// Returns the squares of `region` that aren't joined to any of `start`. It takes a whole run at
// each step.
inline fn Grid.unreached<n>(self, side: Side, start: Half<n>, region: Half<n>) -> Half<n> {
  claim region.includes(result)
    and every square: Int { not (result.holds(square) and start.holds(square)) }
  claim if side == 0 and @is_sound() { @has_spread(region, result, Half.empty<n>()) }

  var left = copy region, touched = copy start
  while not touched.within(left).is_empty() {
    invariant region.includes(left) and touched.includes(start)
    invariant if side == 0 and @is_sound() { @has_spread(region, left, touched) }

    for k in 0..n {
      word = region.words[k]
      links = @links.words[n * side + k] & word & (word >> 1)
      (firsts, lasts) = (~(links <<% 1), ~links)
      var waiting = touched.words[k] & left.words[k]
      while waiting != 0 {
        up_to = waiting ^ (waiting - 1)
        low = 63 - ((firsts & up_to) | 1).leading_zeros()
        ends = lasts & (waiting | (0 -% waiting))
        (from, to) = (@beside_runs[side][k][low], @beside_runs[side][k][ends.trailing_zeros() + 1])
        spec before = Wave { left, touched }
        for j in 0..n { touched.words[j] |= from.words[j] ^ to.words[j] }
        left.words[k] &= ~((ends ^ (ends -% 1)) & (u64.max_value() <<% low))
        proof if side == 0 and @is_sound() {
          run_around_is_whole(links, waiting)
          run_is_spread_from(
            self,
            region,
            before,
            Wave { left, touched },
            k,
            low,
            ends.trailing_zeros(),
          )
        }

        waiting = touched.words[k] & left.words[k]
      }
    }
  }

  left
}

// The cell that a square is in.
inline fn Grid.home<n>(self, square: Int) -> u16 { @cells[0][square] }

fn Grid.add_silhouette<n>(edit self, side: Side, shape: Shape) {
  proved require @has_room() and shape == @silhouette(side) and @has_placed(side, 0)
  claim @has_placed(side, @area)
  claim every other: Int {
    @all.holds(other)
      == ((old @all).holds(other) or any done in 0..@area { other == @spot(side, done) })
  }

  claim if (old self).has_singles() { @has_singles() }
  claim @keeps(old self, 1 - side)

  for index, square in shape.squares {
    invariant every other: Int {
      @all.holds(other)
        == ((old @all).holds(other) or any done in 0..index { other == @spot(side, done) })
    }

    @place(side, index, square)
    number = @number(side, index)
    @singles[number].add(number)
    @all.add(number)
    if square.x > 0 { @join(number, 1) }
    if square.y > 0 { @join(number, @stride) }
  }

  for k in 0..n {
    for bit in 0..64 {
      number = 64 * (n * side + k) + bit
      var others = copy @neighbors[number]
      if @links.has(number) { others = others.without(@singles[number + 1]) }
      if bit > 0 and @links.has(number - 1) { others = others.without(@singles[number - 1]) }
      for j in 0..n {
        @beside_runs[side][k][bit + 1].words[j] =
          @beside_runs[side][k][bit].words[j] ^ others.half(side).words[j]
      }
    }
  }
}

// Puts a square on its ring, and notes where each orientation puts it on the other.
fn Grid.place<n>(edit self, side: Side, index: Int, square: Square) {
  proved require @has_room() and @silhouette(side).squares.get(index) == square
  proved require @has_placed(side, index)
  claim @has_placed(side, index + 1)
  claim @keeps(old self, 1 - side)

  number = @number(side, index)
  prove number == @spot(side, index)
  for at, way in moves.orientations(false) {
    invariant every done: Orientation {
      if done.rank() < at {
        Int(@cells[done.rank()][number]) % cell_count
          == cell_at(oriented(side, done, square.place()), @stride)
      }
    }

    invariant every rank in 0..way_count {
      every other in 0..spot_count {
        other == number or @cells[rank][other] == (old @cells)[rank][other]
      }
    }

    turned = (if side == 0 { way } else { way.inverse() }).apply(square)
    @cells[at][number] = u16.wrap(turned.y * @stride + turned.x)
  }

  prove oriented(side, Orientation { is_flipped: false, turns: 0 }, square.place())
    == square.place()
  prove Int(@home(number)) % cell_count == cell_at(square.place(), @stride)
  @square_in[side][@home(number) % cell_count] = u16(number)
}

// Joins a square to the one that's so many cells before it, if there is one.
fn Grid.join<n>(edit self, square: Int, cells_back: Int) {
  other = Int(@square_in[@side(square)][(@home(square) -% u16(cells_back)) % cell_count])
  if other == 128 * n { return }
  @neighbors[square].add(other)
  @neighbors[other].add(square)
  if cells_back == 1 and other >> 6 == square >> 6 { @links.add(other) }
}

// Confirms that `beside_runs` has each neighbor in the first silhouette, so that how it's made
// needs no proof.
fn Grid.check_runs<n>(self) -> Bool {
  proved require @has_room() and @has_numbers()
  claim if result { @has_runs() } by { checked_runs_have_all(self) }

  squares = @puzzle.first.squares
  for a, square in squares {
    invariant @has_checked(a, 0)

    for b, other in squares {
      invariant @has_checked(a, b)

      prove @number(0, a) == @spot(0, a) and @number(0, b) == @spot(0, b)
      if is_beside(square, other) and not @check_run(@number(0, a), @number(0, b)) { return false }
    }
  }

  true
}

fn Grid.check_run<n>(self, square: Int, neighbor: Int) -> Bool {
  require square < 64 * n
  claim if result { @leads_to(square, neighbor) }

  (k, bit) = (square >> 6, square & 63)
  if (square - neighbor).abs() == 1 and neighbor >> 6 == k and @links.has(min(square, neighbor)) {
    return true
  }

  entries = @beside_runs[0][k]
  at_start = entries[bit].has(neighbor)
  var low = bit, high = bit
  while low > 0 and @links.has(64 * k + low - 1) {
    invariant every at in low..bit + 1 { entries[at].holds(neighbor) == at_start }

    low -= 1
    if entries[low].has(neighbor) != at_start { return false }
  }

  loop {
    invariant every at in bit..high { entries[at + 1].holds(neighbor) != at_start }

    if entries[high + 1].has(neighbor) == at_start { return false }
    if high == 63 or not @links.has(64 * k + high) { return true }
    high += 1
  }
}
