// The same patches as in overlays.stet, and in the same order. Only those that are large enough for
// a piece are indexed.
import ../moves
import ./board { Board, Half, Side, each_bit, nth_bit }
import ./lookups { Lookup }
import ./grid { Grid, Move, Way, cell_count }

// The patches are numbered from the largest down. One more comes after them, which is empty.
pub type PatchId = u16

// A bit for each of 512 patches.
pub type Row = [u64; 8]

pub type Patches<n> {
  pub readonly count: Int,
  pub readonly squares: List<Board<n>>,
  pub readonly moves: List<Move>,
  pub readonly sizes: List<u8>,
  pub readonly upper_half: u64,  // The bits for the first half of a word's squares.
  from_size: List<Int>,          // How many patches have at least each size.

  // For each 512 patches, the row that says which of them hold each square (see `row_of`).
  pub readonly holders: List<[Row; 130 * n + 1]>,

  // For each patch and each word of a board, where each square's partner is in the other Half. This
  // is left empty for a board of more than four words, where it would outgrow the cache.
  partners: List<u8>,

  // For each 64 patches, how many of the earlier ones hold each square.
  holders_before: List<[u16; 128 * n]>,
}

// A count of squares has to fit in a byte.
pub const max_area = 255

// A word's rows have one on each side that's full. So looking for the lowest or the highest square
// of an empty word leads to a row that rules out nothing.
pub inline fn row_of(word: Int, bit: Int) -> Int { 65 * word + bit + 1 }

// Returns none if there are too many to number.
pub fn Patches.of<n>(grid: Grid<n>) -> Patches<n>? {
  require grid.area <= max_area

  var found = Found<n> { squares: [], moves: [], sizes: [] }

  // Room that's never filled takes no memory, whereas a list that grows leaves its old room behind.
  found.squares.reserve(min(8 * grid.area * grid.area, u16.max_value()) + 1)
  for way in 0..moves.orientations(grid.puzzle.is_one_sided).size {
    found.add_patches(grid, u8(way))
    if found.sizes.size >= u16.max_value() { return none }
  }

  from_size = found.sort(grid.area)
  usable = from_size[min(grid.puzzle.min_size, grid.area + 1)]
  found.squares.push(Board.empty<n>())
  var patches = Patches<n> {
    count: found.sizes.size,
    squares: take found.squares,
    moves: take found.moves,
    sizes: take found.sizes,
    upper_half: (u64(1) << (grid.per_word / 2)) - 1,
    from_size,
    holders: List.filled(usable / 512 + 1, [[u64(0); 8]; 130 * n + 1]),
    partners: [],
    holders_before: List.filled(usable / 64 + 1, [u16(0); 128 * n]),
  }

  patches.index(usable)
  if n <= 2 { patches.list_partners(grid, usable) }
  patches
}

// Returns how many patches have at least this many squares.
pub inline fn Patches.at_least<n>(self, size: Int) -> Int {
  @from_size[min(size, @from_size.size - 1)]
}

// Returns the partners of some squares of a patch.
pub inline fn Patches.mirror<n>(self, grid: Grid<n>, id: PatchId, squares: Board<n>) -> Board<n> {
  if n <= 2 { return @look_up(grid, id, squares) }
  grid.partners(@moves[id], 0, squares.half(0)).plus(grid.partners(@moves[id], 1, squares.half(1)))
}

// Keeps those of one silhouette's squares that are in a patch, and whose partners are on a board.
pub inline fn Patches.with_partner_in<n>(
  self,
  grid: Grid<n>,
  id: Int,
  side: Side,
  squares: Half<n>,
  board: Board<n>,
) -> Half<n> {
  var kept = squares.within(@squares[id].half(side))
  other = board.half(1 - side)
  for w in 0..n {
    word = n * side + w
    var found: u64 = 0
    if n <= 2 {
      found = @partners_of(grid, id, word).find(other.words[0], other.words[n - 1])
    } else {
      each_bit(kept.words[w], bit => {
        found |= u64(Int(board.has(grid.partner_from(@moves[id], side, 64 * word + bit))))
          << (bit & 63)
      })
    }

    kept.words[w] &= found
  }

  kept
}

// Returns where the partners of one word of a patch's squares are. The other lanes mean nothing.
pub inline fn Patches.partners_of<n>(self, grid: Grid<n>, id: Int, word: Int) -> Lookup {
  start = (2 * n * id + word) * grid.per_word
  Lookup.of(@partners[start..start + 64])
}

simd fn Patches.look_up<n>(self, grid: Grid<n>, id: PatchId, squares: Board<n>) -> Board<n> {
  var found = Board.empty<n>()
  for w in 0..2 * n {
    far = n * (1 - w / n)
    found.words[w] = @partners_of(grid, id, w).find(squares.words[far], squares.words[far + n - 1])
  }

  found.within(@squares[id])
}

// Returns a bit for each of 64 patches, which is set if it holds the square.
pub inline fn Patches.holder_bits<n>(self, square: Int, group: Int) -> u64 {
  @holders[group >> 3][row_of(square >> 6, square & 63)][group & 7]
}

// Returns how many of the patches before `end` hold the square.
pub inline fn Patches.count_holders<n>(self, square: Int, end: Int) -> Int {
  Int(@holders_before[end >> 6][square])
    + (@holder_bits(square, end >> 6) & below(end)).count_ones()
}

// Returns the patch that holds the square after `skip` others that do. There has to be one.
pub fn Patches.nth_holder<n>(self, square: Int, skip: Int) -> Int {
  group = @holders_before.partition_point(before => before[square] <= skip) - 1
  64 * group + nth_bit(@holder_bits(square, group), skip - @holders_before[group][square])
}

// Visits the patches before `end` that hold the square, in order.
pub inline fn Patches.each_holder<n>(self, square: Int, end: Int, visit: fn(Int)) {
  for group in 0..=end >> 6 {
    wanted = if group == end >> 6 { below(end) } else { u64.max_value() }
    each_bit(@holder_bits(square, group) & wanted, bit => visit(64 * group + bit))
  }
}

// The bits for the patches that come before `end` in its group of 64.
inline fn below(end: Int) -> u64 { (u64(1) << (end & 63)) - 1 }

type Found<n> { squares: List<Board<n>>, moves: List<Move>, sizes: List<u8> }

fn Found.add_patches<n>(edit self, grid: Grid<n>, way: Way) {
  // Each pair of squares meets under just one shift.
  var overlaps = List<(Move, Half<n>)>(), place_of = List.filled(cell_count, u16(0))
  grid.all.half(0).each_square(a => {
    grid.all.half(1).each_square(b => {
      move = grid.move_joining(way, a, 64 * n + b)
      edit place = place_of[move.shifts[0] % cell_count]
      if place == 0 {
        overlaps.push((move, Half.empty<n>()))
        place = u16(overlaps.size)
      }

      overlaps[place - 1].1.words[a >> 6] |= u64(1) << (a & 63)
    })
  })

  for (move, overlap) in overlaps {
    var left = copy overlap
    while not left.is_empty() {
      part = grid.flood(0, left.lowest(), left)
      left = left.without(part)
      @squares.push(grid.with_partners(move, Board.of(part, Half.empty<n>())))
      @moves.push(move)
      @sizes.push(u8(part.count()))
    }
  }
}

// Puts the largest first, without a second copy, and keeps those of a size in order. Returns how
// many have at least each size, up to one more than the area.
fn Found.sort<n>(edit self, area: Int) -> List<Int> {
  var from_size = List.filled(area + 2, 0)
  for size in @sizes { from_size[size] += 1 }
  for size in reverse 0..=area { from_size[size] += from_size[size + 1] }

  var next = copy from_size[1..]
  var places = @sizes.map(size => {
    next[size] += 1
    u16(next[size] - 1)
  })

  for at in 0..places.size {
    while places[at] != at {
      to = Int(places[at])
      @squares.swap(at, to)
      @moves.swap(at, to)
      @sizes.swap(at, to)
      places.swap(at, to)
    }
  }

  from_size
}

fn Patches.index<n>(edit self, usable: Int) {
  for edit rows in @holders {
    for word in 0..=2 * n { rows[row_of(word, -1)] = [u64.max_value(); 8] }
  }

  var seen = [u16(0); 128 * n]
  for id, squares in @squares[..usable] {
    edit rows = @holders[id / 512]
    squares.each_square(square => {
      rows[row_of(square >> 6, square & 63)][id / 64 % 8] |= u64(1) << (id % 64)
      seen[square] += 1
    })

    if id % 64 == 63 { @holders_before[id / 64 + 1] = seen }
  }
}

fn Patches.list_partners<n>(edit self, grid: Grid<n>, usable: Int) {
  // The last 64 are only there to be read past.
  @partners = List.filled(2 * n * usable * grid.per_word + 64, u8(0))
  for id, squares in @squares[..usable] {
    squares.each_square(square => {
      @partners[2 * n * id * grid.per_word + grid.index(square)] =
        u8(grid.partner(@moves[id], square) % (64 * n))
    })
  }
}
