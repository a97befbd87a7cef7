// Every way to lay the first silhouette over the second, as bitboards.
//
// One board holds both silhouettes: with an area of n, the first has squares 0..n and the second
// has n..2n, each in reading order. So one operation tests both arrangements at once.
//
// A move lays some squares of the first silhouette on squares of the second, which are their
// *partners*. A *patch* is a connected part of that overlap, together with its partners. Any piece
// lies within a patch, so choosing a move for a piece comes down to choosing a patch.
import ./bitboard { Bitboard }
import ./cut { Puzzle }
import ./moves { Orientation }
import ./shape { Shape, Square }

// size counts the squares in one silhouette. The private fields locate partners.
pub type Patch<B> {
  pub readonly squares: B,
  pub readonly size: Int,
  pub readonly orientation: Orientation,
  cells_start: Int,
  forward: Int,
  backward: Int,
}

pub type Overlays<B> {
  pub readonly puzzle: Puzzle,
  pub readonly area: Int,
  pub readonly nothing: B,
  pub readonly first: B,  // The squares of the first silhouette.
  pub readonly all: B,
  pub readonly neighbors: List<B>,
  pub readonly patches: List<Patch<B>> = [],  // The largest comes first.

  // For each square, a row of words with a bit for each patch that holds it.
  holders: List<u64> = [],
  row_size: Int = 0,
  patches_from_size: List<Int> = [],  // How many patches have at least each size.
  halves: List<B> = [],               // The upper and lower half of each silhouette.

  // The silhouettes' boxes lie one after the other in a row of cells, and square_in says what's in
  // each. For each orientation, cells says where each square falls in the other silhouette's box.
  // A cell is linear in x and y, so a shift just adds a patch's `forward` or `backward` to it.
  square_in: List<Int>,
  cells: List<Int> = [],
}

pub fn overlays_of<B: Bitboard>(puzzle: Puzzle) -> Overlays<B> {
  require puzzle.first.area() == puzzle.second.area()

  var overlays = lay_out<B>(puzzle)
  for orientation in moves.orientations(puzzle.is_one_sided) {
    overlays.add_patches(puzzle.first, puzzle.second, orientation)
  }

  overlays.patches.sort_by_int(patch => -patch.size)
  overlays.index_patches()
  overlays
}

pub inline fn Overlays.only<B: Bitboard>(self, square: Int) -> B {
  var board = copy @nothing
  board.add(square)
  board
}

pub inline fn Overlays.other_silhouette<B: Bitboard>(self, square: Int) -> B {
  if square < @area { @all.without(@first) } else { @first }
}

// The square has to be in the patch.
pub inline fn Overlays.partner(self, patch: Patch<B>, square: Int) -> Int {
  claim result == @partner_of(patch, square)

  shift = if square < @area { patch.forward } else { patch.backward }
  @square_in[@cells[patch.cells_start + square] + shift]
}

pub inline fn Overlays.with_partners<B: Bitboard>(self, patch: Patch<B>, squares: B) -> B {
  claim every square: Int {
    if squares.holds(square) {
      result.holds(square) and result.holds(@partner_of(patch, square))
    }
  }

  claim every other: Int {
    if result.holds(other) {
      squares.holds(other) or any square: Int {
        squares.holds(square) and @partner_of(patch, square) == other
      }
    }
  }

  var both = copy squares
  for next in squares.squares() {
    invariant every square: Int {
      if _rest.has_left(square) { squares.holds(square) }
    }

    invariant every square: Int {
      if squares.holds(square) {
        both.holds(square) and (_rest.has_left(square) or both.holds(@partner_of(patch, square)))
      }
    }

    invariant every other: Int {
      if both.holds(other) {
        squares.holds(other) or any square: Int {
          squares.holds(square) and @partner_of(patch, square) == other
        }
      }
    }

    both.add(@partner(patch, next))
  }

  both
}

// Returns the squares of `region` that `start` is joined to, in its own silhouette.
pub inline fn Overlays.flood<B: Bitboard>(self, start: Int, region: B) -> B {
  var reached = @only(start), wave = @only(start)
  while not wave.is_empty() {
    var next = copy @nothing
    wave.each_square(square => next.add_all(@neighbors[square]))
    next.keep_only(region)
    next.remove_all(reached)
    reached.add_all(next)
    wave = next
  }

  reached
}

// Returns how many patches have at least this many squares.
pub inline fn Overlays.patches_from(self, size: Int) -> Int {
  if size > @area { 0 } else { @patches_from_size[size] }
}

// Visits the patches that hold a square and have at least `min_size` squares, from the largest
// down, until `visit` returns false.
pub inline fn Overlays.each_holder(self, square: Int, min_size: Int, visit: fn(Int) -> Bool) {
  end = @patches_from(min_size)
  for group, word in @row(square, end) {
    if not each_patch_in(word, group, end, visit) { return }
  }
}

// Does the same for the patches that hold all of `squares`.
//
// Squares that are close together are in much the same patches. So it takes eight that are far
// apart, tests 64 patches at a time for those, and only looks at the few patches that pass.
pub inline fn Overlays.each_cover<B: Bitboard>(
  self,
  squares: B,
  min_size: Int,
  visit: fn(Int) -> Bool,
) {
  end = @patches_from(min_size)
  var probes = [squares.lowest() else panic("there is a square to cover"); 8]
  for at in 0..4 {
    part = squares.within(@halves[at])
    if part.lowest() is some(square) { probes[2 * at] = square }
    if part.highest() is some(square) { probes[2 * at + 1] = square }
  }

  (a, b, c, d) =
    (@row(probes[0], end), @row(probes[1], end), @row(probes[2], end), @row(probes[3], end))
  (e, f, g, h) =
    (@row(probes[4], end), @row(probes[5], end), @row(probes[6], end), @row(probes[7], end))
  for i in 0..a.size {
    passed = a[i] & b[i] & c[i] & d[i] & e[i] & f[i] & g[i] & h[i]
    is_done = not each_patch_in(
      passed,
      i,
      end,
      patch => not @patches[patch].squares.has_all(squares) or visit(patch),
    )
    if is_done { return }
  }
}

// The start of a square's row in the index, with room for the patches before `end`.
inline fn Overlays.row(self, square: Int, end: Int) -> [u64] {
  @holders[square * @row_size..][..(end + 63) >> 6]
}

// Returns false if `visit` did.
inline fn each_patch_in(word: u64, group: Int, end: Int, visit: fn(Int) -> Bool) -> Bool {
  var left = word
  while left != 0 {
    patch = 64 * group + left.trailing_zeros()
    if patch >= end { break }
    if not visit(patch) { return false }
    left &= left - 1
  }

  true
}

fn cell_of(square: Square, shape: Shape) -> Int { square.y * shape.width + square.x }
fn cell_count(shape: Shape) -> Int { shape.width * shape.height }

// Numbers the squares, and finds their neighbors.
pub fn lay_out<B: Bitboard>(puzzle: Puzzle) -> Overlays<B> {
  area = puzzle.first.area()
  nothing = B.with_room(2 * area)
  var overlays = Overlays {
    puzzle,
    area,
    nothing,
    first: nothing,
    all: nothing,
    neighbors: List.filled(2 * area, nothing),
    square_in: [],
  }

  overlays.add_silhouette(puzzle.first, 0)
  overlays.first = overlays.all
  overlays.add_silhouette(puzzle.second, area)
  overlays
}

fn Overlays.add_silhouette<B: Bitboard>(edit self, shape: Shape, first_number: Int) {
  start = @square_in.size
  @square_in.grow_by(cell_count(shape), -1)
  for index, square in shape.squares {
    (number, cell) = (first_number + index, start + cell_of(square, shape))
    @square_in[cell] = number
    @all.add(number)
    if square.x > 0 { @join(number, @square_in[cell - 1]) }
    if square.y > 0 { @join(number, @square_in[cell - shape.width]) }
  }
}

// `other` is negative if its cell is empty.
fn Overlays.join<B: Bitboard>(edit self, square: Int, other: Int) {
  if other < 0 { return }
  @neighbors[square].add(other)
  @neighbors[other].add(square)
}

fn Overlays.add_patches<B: Bitboard>(edit self, first: Shape, second: Shape, way: Orientation) {
  cells_start = @cells.size
  for square in first.squares {
    @cells.push(cell_count(first) + cell_of(way.apply(square), second))
  }

  for square in second.squares { @cells.push(cell_of(way.inverse().apply(square), first)) }

  // Each pair of squares meets under just one shift.
  var overlaps = Map<Square, B>()
  for a, from in first.squares {
    turned = way.apply(from)
    for to in second.squares {
      shift = Square { x: to.x - turned.x, y: to.y - turned.y }
      overlaps.get_or_insert_by(shift, () => @nothing).add(a)
    }
  }

  for shift, overlap in overlaps {
    var left = copy overlap
    while left.lowest() is some(start) {
      part = @flood(start, left)
      left.remove_all(part)
      var patch = Patch {
        squares: part,
        size: part.count(),
        orientation: way,
        cells_start,
        forward: cell_of(shift, second),
        backward: -cell_of(way.inverse().apply(shift), first),
      }

      patch.squares = @with_partners(patch, part)
      @patches.push(patch)
    }
  }
}

fn Overlays.index_patches<B: Bitboard>(edit self) {
  row_size = @patches.size.ceil_div(64)
  var holders = List.filled(2 * @area * row_size, u64(0))
  for index, patch in @patches {
    patch.squares.each_square(
      square => holders[square * row_size + index / 64] |= u64(1) << (index % 64)
    )
  }

  (@holders, @row_size) = (holders, row_size)
  @patches_from_size =
    List.filled_by(@area + 1, size => @patches.partition_point(patch => patch.size >= size))
  @halves = List.filled(4, @nothing)
  for square in 0..2 * @area { @halves[2 * square / @area].add(square) }
}

// The same as `partner`, for claims.
pub spec fn Overlays.partner_of(self, patch: Patch<B>, square: Int) -> Int {
  look_up(
    @square_in,
    @cells,
    patch.cells_start + square,
    if square < @area { patch.forward } else { patch.backward },
  )
}

spec fn look_up(square_in: [Int], cells: [Int], at: Int, shift: Int) -> Int {
  opaque

  claim Int.min_value() <= result <= Int.max_value()

  cell = cells.get(at) else return -1
  found = square_in.get(cell + shift) else -1
  if Int.min_value() <= found <= Int.max_value() { found } else { -1 }
}
