// The same patches as in overlays.stet, and in the same order. Only those that are large enough for
// a piece are indexed.
part proofs/patches

import ../answer { Answer, piece_is_large_enough }
import ../bitboard { pop_bit }
import ../moves
import ./board { Board, Half, Side, each_bit, is_set, nth_bit, squares_in }
import ./lookups { Lookup }
import ./grid {
  Grid, RingMove, Way, cell_count, half_has_piece, flood_reaches_piece, joining_is_true,
  one_square_is_enough, spots_pair_up, spot_count, way_count,
}

// The patches are numbered from the largest down. One more comes after them, which is empty.
pub type PatchId = u16

// The index takes the patches a block at a time. A row has a bit for each patch of a block, and is
// as long as the widest vector.
pub type Row = [u64; row_words]
pub const block_shift = 9
pub const block_size = 1 << block_shift
pub const row_words = block_size / 64

// A block has a row for each square, which says which of its patches hold that square. A word's 64
// rows have a full one before them, and one more comes at the very end. So looking for the lowest
// or the highest square of an empty word leads to a row that rules out nothing.
pub type Block<n> = [Row; 2 * n * rows_per_word + 1]
pub const rows_per_word = 1 + 64

pub inline fn row_of(word: Int, bit: Int) -> Int { rows_per_word * word + bit + 1 }
inline fn empty_block<n>() -> Block<n> { [[u64(0); row_words]; 2 * n * rows_per_word + 1] }

pub type Patches<n> {
  pub readonly count: Int,
  pub readonly squares: List<Board<n>>,
  pub readonly moves: List<RingMove>,
  pub readonly sizes: List<u8>,
  pub readonly upper_half: u64,  // The bits for the first half of a word's squares.
  from_size: List<Int>,          // How many patches have at least each size.

  pub readonly holders: List<Block<n>>,  // The index.

  // For each patch and each word of a board, where each square's partner is in the other Half. This
  // is left empty for a board of more than four words, where it would outgrow the cache.
  partners: List<u8>,

  // For each 64 patches, how many of the earlier ones hold each square.
  holders_before: List<[u16; 128 * n]>,
}

// A count of squares has to fit in a byte.
pub const max_area = 255

// Returns none if there are too many to number.
pub fn Patches.of<n>(grid: Grid<n>) -> Patches<n>? {
  require grid.area <= max_area
  proved require grid.is_sound()
  claim if result is some(patches) { patches.is_sound(grid) }

  var found = Found<n> { squares: [], moves: [], sizes: [] }

  // Room that's never filled takes no memory, whereas a list that grows leaves its old room behind.
  found.squares.reserve(min(way_count * grid.area * grid.area, u16.max_value()) + 1)
  for way in 0..moves.orientations(grid.puzzle.is_one_sided).size {
    found.add_patches(grid, u8(way))
    if found.sizes.size >= u16.max_value() { return none }
  }

  from_size = found.sort(grid.area)
  if not is_in_order(found.sizes, from_size) { panic("the patches aren't sorted") }
  usable = from_size[min(grid.puzzle.min_size, from_size.size - 1)]
  prove found.is_sound(grid) and found.has_ways(grid, way_count)
  spec sorted = found
  var patches = Patches<n> {
    count: found.sizes.size,
    squares: take found.squares,
    moves: take found.moves,
    sizes: take found.sizes,
    upper_half: (u64(1) << (grid.per_word / 2)) - 1,
    from_size,
    holders: List.filled(usable / block_size + 1, empty_block<n>()),
    partners: [],
    holders_before: List.filled(usable / 64 + 1, [u16(0); 128 * n]),
  }

  patches.squares.push(Board.empty<n>())
  patches.index(usable)
  if n <= 2 { patches.list_partners(grid, usable) }
  proof found_makes_patches(grid, sorted, patches)
  patches
}

// Returns how many patches have at least this many squares.
pub inline fn Patches.at_least<n>(self, size: Int) -> Int {
  claim result == @end_for(size)

  @from_size[min(size, @from_size.size - 1)]
}

// Returns the partners of some squares of a patch.
pub inline fn Patches.mirror<n>(self, grid: Grid<n>, id: PatchId, squares: Board<n>) -> Board<n> {
  claim every square: Int {
    if @is_usable(grid, id) and @squares[id].includes(squares) {
      result.holds(square)
        == (grid.all.holds(square) and squares.holds(grid.across(@moves[id], square)))
    }
  }

  if n <= 2 { return @look_up(grid, id, squares) }
  grid.partners(@moves[id], 0, squares.half(0)).plus(grid.partners(@moves[id], 1, squares.half(1)))
}

// Keeps those of one silhouette's squares that are in a patch, and whose partners are on a board.
pub inline fn Patches.with_partner_in<n>(
  self,
  grid: Grid<n>,
  id: Int,
  side: Side,
  squares: Half<n>,
  board: Board<n>,
) -> Half<n> {
  var kept = squares.within(@squares[id].half(side))
  other = board.half(1 - side)
  for w in 0..n {
    word = n * side + w
    var found: u64 = 0
    if n <= 2 {
      found = @partners_of(grid, id, word).find(other.words[0], other.words[n - 1])
    } else {
      each_bit(kept.words[w], bit => {
        found |= u64(Int(board.has(grid.partner_from(@moves[id], side, 64 * word + bit))))
          << (bit & 63)
      })
    }

    kept.words[w] &= found
  }

  kept
}

// Returns where the partners of one word of a patch's squares are. The other lanes mean nothing.
pub inline fn Patches.partners_of<n>(self, grid: Grid<n>, id: Int, word: Int) -> Lookup {
  claim every square in 64 * word..64 * word + 64 {
    if n <= 2 and @is_usable(grid, id) and @squares[id].holds(square) {
      result.is_for(square - 64 * word, grid.across(@moves[id], square) % (64 * n))
    }
  }

  start = (2 * n * id + word) * grid.per_word
  Lookup.of(@partners[start..start + 64])
}

simd fn Patches.look_up<n>(self, grid: Grid<n>, id: PatchId, squares: Board<n>) -> Board<n> {
  claim every square: Int {
    if n <= 2 and @is_usable(grid, id) {
      result.holds(square)
        == (@squares[id].holds(square) and squares.holds(grid.across(@moves[id], square)))
    }
  }

  var found = Board.empty<n>()
  for w in 0..2 * n {
    invariant every square in 0..64 * w {
      if n <= 2 and @is_usable(grid, id) and @squares[id].holds(square) {
        found.holds(square) == squares.holds(grid.across(@moves[id], square))
      }
    }

    far = n * (1 - w / n)
    found.words[w] = @partners_of(grid, id, w).find(squares.words[far], squares.words[far + n - 1])
    prove every square in 64 * w..64 * w + 64 {
      if n <= 2 and @is_usable(grid, id) and @squares[id].holds(square) {
        found.holds(square) == squares.holds(grid.across(@moves[id], square))
      }
    } by {
      partner = grid.across(@moves[id], square)
      prove partner == 64 * far + partner % (64 * n)
      prove is_set([squares.words[far], squares.words[far + n - 1]], partner % (64 * n))
        == squares.holds(partner)
      prove has_bit(found.words[w], square - 64 * w) == squares.holds(partner)
    }
  }

  found.within(@squares[id])
}

// Returns a bit for each of 64 patches, which is set if it holds the square.
pub inline fn Patches.holder_bits<n>(self, square: Int, group: Int) -> u64 {
  claim every id in 64 * group..64 * group + 64 {
    has_bit(result, id - 64 * group) == @is_in_row(row_for(square), id)
  }

  @holders[group >> (block_shift - 6)][row_of(square >> 6, square & 63)][group & (row_words - 1)]
}

// Returns how many of the patches before `end` hold the square.
pub inline fn Patches.count_holders<n>(self, square: Int, end: Int) -> Int {
  Int(@holders_before[end >> 6][square])
    + (@holder_bits(square, end >> 6) & below(end)).count_ones()
}

// Returns the patch that holds the square after `skip` others that do. There has to be one.
pub fn Patches.nth_holder<n>(self, square: Int, skip: Int) -> Int {
  group = @holders_before.partition_point(before => before[square] <= skip) - 1
  64 * group + nth_bit(@holder_bits(square, group), skip - @holders_before[group][square])
}

// Goes through the patches before `end` that hold a square, in order.
pub type Holders<n> {
  patches: read Patches<n>,
  square: Int,
  end: Int,
  next_group: Size = 0,
  bits: u64 = 0,
}

pub inline fn Patches.holders_of<n>(self, square: Int, end: Int) -> Holders<n> {
  claim every id in 0..end {
    if @is_in_row(row_for(square), id) { result.has_left(id) }
  }

  Holders { patches: self, square, end }
}

pub Holders<n> is Iterator {
  inline fn next(edit self) -> Int? {
    claim every id: Int {
      if (old self).has_left(id) {
        result is some(next) and (id == next or (id > next and @has_left(id)))
      }
    }

    while @bits == 0 {
      invariant every id: Int {
        if (old self).has_left(id) { @has_left(id) }
      }

      if 64 * @next_group >= @end { return none }
      (@bits, @next_group) = (@patches.holder_bits(@square, @next_group), @next_group + 1)
    }

    found = 64 * (@next_group - 1) + pop_bit(edit @bits)
    if found < @end { found } else { none }
  }
}

// The bits for the patches that come before `end` in its group of 64.
inline fn below(end: Int) -> u64 { (u64(1) << (end & 63)) - 1 }

type Found<n> { squares: List<Board<n>>, moves: List<RingMove>, sizes: List<u8> }
  claim @squares.size == @moves.size == @sizes.size

fn Found.add_patches<n>(edit self, grid: Grid<n>, way: Way) {
  proved require grid.is_sound() and @is_sound(grid) and @has_ways(grid, way)
  claim @is_sound(grid) and @has_ways(grid, way + 1)

  overlaps = list_overlaps(grid, way)
  for at, overlap in overlaps {
    invariant @is_sound(grid) and @has_ways(grid, way) and @has_split(grid, overlaps[..at])

    @split(grid, overlap)
  }
}

// The squares of the first silhouette that a move lays on the second.
data Overlap<n> { move: RingMove, squares: Half<n> }

// Each pair of squares meets under just one shift.
fn list_overlaps<n>(grid: Grid<n>, way: Way) -> List<Overlap<n>> {
  proved require grid.is_sound()
  claim every overlap in result { overlap.is_sound(grid) }
  claim every answer: Answer {
    every piece in 0..answer.tiles.size {
      if grid.is_for(answer) and answer.way(piece).rank() == way {
        any overlap in result { overlap.has_piece(grid, answer, piece) }
      }
    }
  } by {
    piece_has_an_overlap(grid, result, answer, piece)
  }

  var overlaps = List<Overlap<n>>(), place_of = List.filled(cell_count, u16(0))
  (firsts, seconds) = (list_squares(grid, 0), list_squares(grid, 1))
  for i, a in firsts {
    invariant are_placed(grid, way, overlaps, place_of)
      and have_met(grid, overlaps, firsts[..i], seconds)

    for j, b in seconds {
      invariant are_placed(grid, way, overlaps, place_of)
        and have_met(grid, overlaps, firsts[..i], seconds)
      invariant have_met(grid, overlaps, [a], seconds[..j])

      note_meeting(grid, way, a, b, edit overlaps, edit place_of)
    }
  }

  overlaps
}

fn list_squares<n>(grid: Grid<n>, side: Side) -> List<Int> {
  claim every square: Int {
    result.has(square) == (grid.all.holds(square) and Int(square >= 64 * n) == side)
  }

  var squares = List<Int>()
  for next in 64 * n * side..64 * n * (side + 1) {
    if grid.all.has(next) { squares.push(next) }
  }

  squares
}

inline fn note_meeting<n>(
  grid: Grid<n>,
  way: Way,
  a: Int,
  b: Int,
  edit overlaps: List<Overlap<n>>,
  edit place_of: [u16],
) {
  proved require grid.is_sound() and grid.all.holds(a) and grid.all.holds(b) and a < 64 * n <= b
  proved require are_placed(grid, way, overlaps, place_of)
  claim are_placed(grid, way, overlaps, place_of) and has_met(grid, overlaps, a, b)
  claim every from: Int {
    every to: Int {
      if has_met(grid, old overlaps, from, to) { has_met(grid, overlaps, from, to) }
    }
  }

  move = grid.move_joining(way, a, b)
  proof joining_is_true(grid, way, a, b)
  edit place = place_of[move.shifts[0] % cell_count]
  if place == 0 {
    overlaps.push(Overlap { move, squares: Half.empty<n>() })
    place = u16(overlaps.size)
  }

  overlaps[place - 1].squares.add(a)
}

// Adds a patch for each connected part of an overlap.
fn Found.split<n>(edit self, grid: Grid<n>, overlap: Overlap<n>) {
  proved require @is_sound(grid) and overlap.is_sound(grid)
  claim @is_sound(grid) and @has_gained(old self, grid, overlap, Half.empty<n>())

  move = overlap.move
  var left = copy overlap.squares
  while not left.is_empty() {
    invariant @is_sound(grid)
      and overlap.squares.includes(left)
      and @has_gained(old self, grid, overlap, left)

    part = grid.flood(0, left.lowest(), left)
    squares = grid.with_partners(move, Board.of(part, Half.empty<n>()))
    size = u8(part.count())
    proof part_makes_a_patch(grid, Overlap { move, squares: left }, part, Entry {
      squares,
      move,
      size,
    })

    left = left.without(part)
    @push(squares, move, size)
  }
}

inline fn Found.push<n>(edit self, squares: Board<n>, move: RingMove, size: u8) {
  claim @entries() == (old self).entries() + [Entry { squares, move, size }]

  @squares.push(squares)
  @moves.push(move)
  @sizes.push(size)
}

inline fn Found.swap<n>(edit self, a: Int, b: Int) {
  claim @is_like(old self) by {
    before = (old self).entries()
    prove @entries() == before.with_item_at(a, before[b]).with_item_at(b, before[a])
  }

  @squares.swap(a, b)
  @moves.swap(a, b)
  @sizes.swap(a, b)
}

// Puts the largest first, without a second copy, and keeps those of a size in order. Returns how
// many have at least each size, up to one more than the area.
fn Found.sort<n>(edit self, area: Int) -> List<Int> {
  claim @is_like(old self)

  var from_size = List.filled(area + 2, 0)
  for size in @sizes { from_size[size] += 1 }
  for size in reverse 0..=area { from_size[size] += from_size[size + 1] }

  var next = copy from_size[1..]
  var places = @sizes.map(size => {
    next[size] += 1
    u16(next[size] - 1)
  })

  for at in 0..places.size {
    while places[at] != at {
      to = Int(places[at])
      @swap(at, to)
      places.swap(at, to)
    }
  }

  from_size
}

// Confirms what the sort did, so that its counting needs no proof.
fn is_in_order(sizes: [u8], from_size: [Int]) -> Bool {
  claim if result { are_largest_first(sizes, from_size) }

  for id in 1..sizes.size {
    if sizes[id - 1] < sizes[id] { return false }
  }

  for size, end in from_size {
    if end < sizes.size and sizes[end] >= size { return false }
  }

  true
}

fn Patches.index<n>(edit self, usable: Int) {
  require usable <= block_size * @holders.size
  claim @has_full_rows(usable) and @has_rows(usable)

  for block in 0..@holders.size {
    invariant every rows in @holders[..block] {
      every word in 0..2 * n + 1 { rows[rows_per_word * word] == [u64.max_value(); row_words] }
    }

    for word in 0..=2 * n {
      @holders[block][row_of(word, -1)] = [u64.max_value(); row_words]
    }
  }

  var seen = [u16(0); 128 * n]
  for id in 0..usable {
    invariant @has_full_rows(usable) and @has_rows(id)

    squares = copy @squares[id]
    for square in squares_in(squares.words) {
      invariant @has_full_rows(usable) and @has_rows(id)
      invariant every other: Int {
        if squares.holds(other) { _rest.has_left(other) or @is_in_row(row_for(other), id) }
      }

      @put_in_row(row_of(square >> 6, square & 63), id)
      seen[square] += 1
    }

    if id % 64 == 63 { @holders_before[id / 64 + 1] = seen }
  }
}

inline fn Patches.put_in_row<n>(edit self, row: Int, id: Size) {
  claim @is_in_row(row, id)
  claim every at: Int {
    every other: Int {
      if (old self).is_in_row(at, other) { @is_in_row(at, other) }
    }
  }

  @holders[id / block_size][row][id / 64 % row_words] |= u64(1) << (id % 64)
}

fn Patches.list_partners<n>(edit self, grid: Grid<n>, usable: Int) {
  claim @has_partners(grid, usable)

  // The last 64 are only there to be read past.
  @partners = List.filled(2 * n * usable * grid.per_word + 64, u8(0))
  for id in 0..usable {
    squares = copy @squares[id]
    for square in squares_in(squares.words) {
      invariant @has_partners(grid, id)
      invariant every other: Int {
        if squares.holds(other) { _rest.has_left(other) or @has_partner(grid, id, other) }
      }

      @put_partner(grid, id, square)
    }
  }
}

inline fn Patches.put_partner<n>(edit self, grid: Grid<n>, id: Int, square: Int) {
  require 0 <= square < 128 * n, square % 64 < grid.per_word
  claim @has_partner(grid, id, square)
  claim every patch: Int {
    every other: Int {
      if (old self).has_partner(grid, patch, other) { @has_partner(grid, patch, other) }
    }
  }

  @partners[(2 * n * id + square / 64) * grid.per_word + square % 64] =
    u8(grid.partner(@moves[id], square) % (64 * n))
}

// All that a search needs to know of its tables, if it's not to miss this answer.
pub spec fn Patches.is_for<n>(self, grid: Grid<n>, answer: Answer) -> Bool {
  grid.is_for(answer) and @is_sound(grid)
}

// The patch that a search should choose for one of an answer's pieces.
pub spec fn Patches.patch_for<n>(self, grid: Grid<n>, answer: Answer, piece: Int) -> Int {
  opaque

  claim if @is_for(grid, answer) and 0 <= piece < answer.tiles.size {
    @is_usable(grid, result)
      and @entry(result).suits(grid, answer, piece)
      and answer.size(piece) >= answer.puzzle.min_size
  } by {
    piece_is_large_enough(answer, piece)
    unfold @is_sound(grid)
    unfold @has_every_piece(grid)
    prove every id in 0..@count {
      if @entry(id).carries(grid, answer, piece) { range_list(0, @count)[id] == id and result >= 0 }
    }

    prove result >= 0 and @entry(result).carries(grid, answer, piece)
    unfold @entry(result).carries(grid, answer, piece)
  }

  range_list(0, @count).find_where(id => @has(id) and @entry(id).carries(grid, answer, piece))
    else -1
}
