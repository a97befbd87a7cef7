// Every way to lay the first silhouette over the second, as bitboards.
//
// One board holds both silhouettes: with an area of n, the first has squares 0..n and the second
// has n..2n, each in reading order. So one operation tests both arrangements at once.
//
// A move lays some squares of the first silhouette on squares of the second, which are their
// *partners*. A *patch* is a connected part of that overlap, together with its partners. Any piece
// lies within a patch, so choosing a move for a piece comes down to choosing a patch.
part proofs/overlays

import ./answer {
  Answer, are_neighbors, numbers_are_unique, piece_holds_together, piece_is_large_enough, place_of,
  sizes_fit_the_area, squares_pair_up,
}
import ./counting { no_more_than }
import ./bitboard { Bitboard, pop_bit }
import ./cut { Puzzle }
import ./moves { Motion, Orientation }
import ./shape { Place, Shape, Square }

// size counts the squares in one silhouette. The private fields locate partners.
pub type Patch<B> {
  pub readonly squares: B,
  pub readonly size: Size,
  pub readonly orientation: Orientation,
  cells_start: Int,
  forward: Int,
  backward: Int,
}

pub type Overlays<B> {
  pub readonly puzzle: Puzzle,
  pub readonly area: Size,
  pub readonly nothing: B,
  pub readonly first: B,  // The squares of the first silhouette.
  pub readonly all: B,
  pub readonly neighbors: List<B>,
  pub readonly patches: List<Patch<B>> = [],  // The largest comes first.

  // For each square, a row of words with a bit for each patch that holds it.
  holders: List<u64> = [],
  row_size: Int = 0,
  patches_from_size: List<Int> = [],  // How many patches have at least each size.
  halves: List<B> = [],               // The upper and lower half of each silhouette.

  // The silhouettes' boxes lie one after the other in a row of cells, and square_in says what's in
  // each. For each orientation, cells says where each square falls in the other silhouette's box.
  // A cell is linear in x and y, so a shift just adds a patch's `forward` or `backward` to it.
  square_in: List<Int>,
  cells: List<Int>,
}

pub fn overlays_of<B: Bitboard>(puzzle: Puzzle) -> Overlays<B> {
  require puzzle.first.area() == puzzle.second.area()
  claim result.puzzle == puzzle and result.is_laid_out() and result.is_indexed()
  claim result.has_every_piece()

  var overlays = lay_out<B>(puzzle), patches = List<Patch<B>>()
  ways = moves.orientations(puzzle.is_one_sided)
  for rank, way in ways {
    invariant every answer: Answer {
      every piece in 0..answer.tiles.size {
        if answer.puzzle == puzzle and answer.way(piece).rank() < rank {
          overlays.tables().any_carries(patches, answer, piece)
        }
      }
    }

    overlays.add_patches(way, edit patches)
  }

  put_largest_first(edit patches)
  overlays.patches = patches
  overlays.index_patches()
  overlays
}

pub inline fn Overlays.only<B: Bitboard>(self, square: Int) -> B {
  claim every other: Int {
    result.holds(other) == (other == square or @nothing.holds(other))
  }

  var board = copy @nothing
  board.add(square)
  board
}

pub inline fn Overlays.other_silhouette<B: Bitboard>(self, square: Int) -> B {
  if square < @area { @all.without(@first) } else { @first }
}

// The square has to be in the patch.
pub inline fn Overlays.partner(self, patch: Patch<B>, square: Int) -> Int {
  claim result == @partner_of(patch, square)

  shift = if square < @area { patch.forward } else { patch.backward }
  @square_in[@cells[patch.cells_start + square] + shift]
}

pub inline fn Overlays.with_partners<B: Bitboard>(self, patch: Patch<B>, squares: B) -> B {
  claim every square: Int {
    if squares.holds(square) {
      result.holds(square) and result.holds(@partner_of(patch, square))
    }
  }

  claim every other: Int {
    if result.holds(other) {
      squares.holds(other) or any square: Int {
        squares.holds(square) and @partner_of(patch, square) == other
      }
    }
  }

  var both = copy squares
  for next in squares.squares() {
    invariant every square: Int {
      if _rest.has_left(square) { squares.holds(square) }
    }

    invariant every square: Int {
      if squares.holds(square) {
        both.holds(square) and (_rest.has_left(square) or both.holds(@partner_of(patch, square)))
      }
    }

    both.add(@partner(patch, next))
  }

  both
}

// Returns the squares of `region` that `start` is joined to, in its own silhouette.
pub inline fn Overlays.flood<B: Bitboard>(self, start: Int, region: B) -> B {
  claim result.holds(start) and @has_spread(result, region, @nothing)
  claim every square: Int {
    if result.holds(square) {
      square == start or region.holds(square) or @nothing.holds(square)
    }
  }

  var reached = @only(start), wave = @only(start)
  while not wave.is_empty() {
    invariant reached.holds(start) and @has_spread(reached, region, wave)

    var next = @beside(wave)
    next.keep_only(region)
    next.remove_all(reached)
    reached.add_all(next)
    wave = next
  }

  reached
}

inline fn Overlays.beside<B: Bitboard>(self, squares: B) -> B {
  claim every from: Int {
    every to: Int {
      if squares.holds(from) and links(@neighbors, from, to) { result.holds(to) }
    }
  }

  var found = copy @nothing
  for square in squares.squares() {
    invariant every from: Int {
      every to: Int {
        if squares.holds(from) and links(@neighbors, from, to) {
          found.holds(to) or _rest.has_left(from)
        }
      }
    }

    found.add_all(@neighbors[square])
  }

  found
}

// Returns how many patches have at least this many squares.
pub inline fn Overlays.patches_from<B: Bitboard>(self, size: Int) -> Int {
  claim every at, patch in @patches {
    if @is_indexed() and size <= min(patch.size, @area) { at < result }
  }

  if size > @area { 0 } else { @patches_from_size[size] }
}

// Goes through the patches before `end` that are in each of some rows of the index, from the
// largest down.
pub type Holders<m> { rows: [[u64]; m], end: Int, next_group: Int = 0, bits: u64 = 0 }

pub Holders<m> is Iterator {
  inline fn next(edit self) -> Int? {
    claim every patch: Int {
      if (old self).has_left(patch) { result is some(next) and (patch == next or @has_left(patch)) }
    }

    while @bits == 0 {
      invariant every patch: Int {
        if (old self).has_left(patch) { @has_left(patch) }
      }

      if @next_group >= @end.ceil_div(64) { return none }
      var passed = u64.max_value()
      for at in 0..m {
        invariant every bit in 0..64 {
          if is_in_all(@rows, 64 * @next_group + bit) { has_bit(passed, bit) }
        }

        passed &= @rows[at][@next_group]
      }

      (@bits, @next_group) = (passed, @next_group + 1)
    }

    found = 64 * (@next_group - 1) + pop_bit(edit @bits)
    if found < @end { found } else { none }
  }
}

// Returns the patches that hold a square and have at least `min_size` squares.
pub inline fn Overlays.holders_of<B: Bitboard>(self, square: Int, min_size: Int) -> Holders<1> {
  claim every at, patch in @patches {
    if @is_indexed() and patch.squares.holds(square) and min_size <= min(patch.size, @area) {
      result.has_left(at)
    }
  }

  end = @patches_from(min_size)
  Holders { rows: [@row(square)], end }
}

// Goes through the patches that hold all of some squares.
pub type Covers<B> { probed: Holders<8>, patches: [Patch<B>], squares: read B }

pub Covers<B: Bitboard> is Iterator {
  inline fn next(edit self) -> Int? {
    claim every patch: Int {
      if (old self).has_left(patch) { result is some(next) and (patch == next or @has_left(patch)) }
    }

    loop {
      invariant every patch: Int {
        if (old self).has_left(patch) { @has_left(patch) }
      }

      found = try @probed.next()
      if @patches[found].squares.has_all(@squares) { return found }
    }
  }
}

// Returns the patches that hold all of `squares` and have at least `min_size` squares.
//
// Squares that are close together are in much the same patches. So it takes eight that are far
// apart, tests 64 patches at a time for those, and only looks at the few patches that pass.
pub inline fn Overlays.covers_of<B: Bitboard>(self, squares: B, min_size: Int) -> Covers<B> {
  claim every at, patch in @patches {
    if @is_indexed() and patch.squares.includes(squares) and min_size <= min(patch.size, @area) {
      result.has_left(at)
    }
  }

  var probes = [squares.lowest() else panic("there is a square to cover"); 8]
  for half in 0..4 {
    invariant every probe in probes { squares.holds(probe) }

    part = squares.within(@halves[half])
    if part.lowest() is some(square) { probes[2 * half] = square }
    if part.highest() is some(square) { probes[2 * half + 1] = square }
  }

  var rows = [@row(probes[0]); 8]
  for probe in 1..8 {
    invariant every at, patch in @patches {
      if @is_indexed() and patch.squares.includes(squares) { is_in_all(rows, at) }
    }

    rows[probe] = @row(probes[probe])
  }

  probed = Holders { rows, end: @patches_from(min_size) }
  Covers { probed, patches: @patches, squares }
}

// A square's row in the index. Rows of the same length can share one bounds check.
inline fn Overlays.row<B: Bitboard>(self, square: Int) -> [u64] {
  claim every at, patch in @patches {
    if @is_indexed() and patch.squares.holds(square) { is_in(result, 0, at) }
  }

  @holders[square * @row_size..][..@row_size]
}

fn cell_of(square: Square, shape: Shape) -> Int {
  claim result == cell_at(square.place(), shape.width)

  square.y * shape.width + square.x
}

fn cell_count(shape: Shape) -> Int { shape.width * shape.height }

// Numbers the squares, and finds their neighbors and their cells.
pub fn lay_out<B: Bitboard>(puzzle: Puzzle) -> Overlays<B> {
  require puzzle.first.area() == puzzle.second.area()
  claim result.puzzle == puzzle and result.is_laid_out()

  area = puzzle.first.area()
  nothing = B.with_room(2 * area)
  var overlays = Overlays {
    puzzle,
    area,
    nothing,
    first: nothing,
    all: nothing,
    neighbors: List.filled(2 * area, nothing),
    square_in: [],
    cells: list_cells(puzzle),
  }

  overlays.add_silhouette(puzzle.first, 0)
  overlays.first = overlays.all
  overlays.add_silhouette(puzzle.second, area)
  prove links_all(overlays.neighbors, puzzle)
  overlays
}

fn list_cells(puzzle: Puzzle) -> List<Int> {
  require puzzle.first.area() == puzzle.second.area()
  claim has_cells(puzzle, result, 8)

  var cells = List<Int>()
  for rank, way in moves.orientations(false) {
    invariant cells.size == 2 * puzzle.first.area() * rank and has_cells(puzzle, cells, rank)

    cells.append(cells_in(puzzle, way))
  }

  cells
}

fn cells_in(puzzle: Puzzle, way: Orientation) -> List<Int> {
  claim result.size == puzzle.first.area() + puzzle.second.area()
  claim every square, cell in result { cell == cell_across(puzzle, way, square) }

  (first, second) = (puzzle.first, puzzle.second)
  first.squares.map(square => cell_count(first) + cell_of(way.apply(square), second))
    + second.squares.map(square => cell_of(way.inverse().apply(square), first))
}

fn Overlays.add_silhouette<B: Bitboard>(edit self, shape: Shape, first_number: Size) {
  claim @square_in.size == old @square_in.size + shape.width * shape.height
  claim (old @square_in).is_prefix_of(@square_in)
  claim has_squares(@square_in, old @square_in.size, shape, first_number, shape.squares.size)
  claim every square: Int {
    @all.holds(square)
      == ((old @all).holds(square) or 0 <= square - first_number < shape.squares.size)
  }

  claim keeps_links(old @neighbors, @neighbors)
    and has_links(@neighbors, shape, first_number, shape.squares.size)

  start = @square_in.size
  @square_in.grow_by(cell_count(shape), -1)
  for index, square in shape.squares {
    proof earlier_cells(shape, index)
    (number, cell) = (first_number + index, start + cell_of(square, shape))
    @square_in[cell] = number
    @all.add(number)
    if square.x > 0 { @join(number, @square_in[cell - 1]) }
    if square.y > 0 { @join(number, @square_in[cell - shape.width]) }
  }
}

// `other` is negative if its cell is empty.
fn Overlays.join<B: Bitboard>(edit self, square: Int, other: Int) {
  claim keeps_links(old @neighbors, @neighbors)
  claim other < 0 or (links(@neighbors, square, other) and links(@neighbors, other, square))

  if other < 0 { return }
  @neighbors[square].add(other)
  @neighbors[other].add(square)
}

fn Overlays.add_patches<B: Bitboard>(self, way: Orientation, edit patches: List<Patch<B>>) {
  proved require @is_laid_out()
  claim every answer: Answer {
    every piece in 0..answer.tiles.size {
      if @tables().any_carries(old patches, answer, piece)
          or (answer.puzzle == @puzzle and answer.way(piece) == way) {
        @tables().any_carries(patches, answer, piece)
      }
    }
  }

  overlaps = @overlaps(way)
  prove every answer: Answer {
    every piece in 0..answer.tiles.size {
      if answer.puzzle == @puzzle and answer.way(piece) == way {
        any shift, overlap in overlaps {
          moves_within(answer, piece, motion_of(way, shift), overlap)
        }
      }
    }
  } by {
    piece_has_an_overlap(answer, piece, overlaps)
  }

  for shift, overlap in overlaps {
    invariant every answer: Answer {
      every piece in 0..answer.tiles.size {
        if @tables().any_carries(old patches, answer, piece) {
          @tables().any_carries(patches, answer, piece)
        }
      }
    }

    invariant every answer: Answer {
      every piece in 0..answer.tiles.size {
        every done, squares in overlaps {
          if answer.puzzle == @puzzle
              and moves_within(answer, piece, motion_of(way, done), squares) {
            _rest.has(done) or @tables().any_carries(patches, answer, piece)
          }
        }
      }
    }

    @split(way, shift, overlap, edit patches)
  }
}

// For each shift, the squares of the first silhouette that it lays on the second. Each pair of
// squares meets under just one shift.
fn Overlays.overlaps<B: Bitboard>(self, way: Orientation) -> Map<Square, B> {
  proved require @is_laid_out()
  claim all_land(@puzzle, way, result) and have_met(@puzzle, way, result, @area, 0)

  var overlaps = Map<Square, B>()
  for a, from in @puzzle.first.squares {
    invariant all_land(@puzzle, way, overlaps) and have_met(@puzzle, way, overlaps, a, 0)

    turned = way.apply(from)
    for b, to in @puzzle.second.squares {
      invariant all_land(@puzzle, way, overlaps) and have_met(@puzzle, way, overlaps, a, b)

      shift = Square { x: to.x - turned.x, y: to.y - turned.y }
      prove lays_on(@puzzle, motion_of(way, shift), a, @area + b)
      spec before = overlaps
      overlaps.get_or_insert_by(shift, () => @nothing).add(a)
      prove every other: Square {
        every square: Int {
          is_noted(overlaps, other, square)
            == (is_noted(before, other, square) or (other == shift and square == a))
        }
      }

      prove is_noted(overlaps, shift, a)
    }
  }

  overlaps
}

// Adds a patch for each connected part of an overlap.
fn Overlays.split<B: Bitboard>(
  self,
  way: Orientation,
  shift: Square,
  overlap: B,
  edit patches: List<Patch<B>>,
) {
  spec motion = motion_of(way, shift)
  proved require @is_laid_out() and lands(@puzzle, motion, overlap)
  claim every answer: Answer {
    every piece in 0..answer.tiles.size {
      if @tables().any_carries(old patches, answer, piece)
          or (answer.puzzle == @puzzle and moves_within(answer, piece, motion, overlap)) {
        @tables().any_carries(patches, answer, piece)
      }
    }
  }

  var left = copy overlap
  while left.lowest() is some(start) {
    invariant every answer: Answer {
      every piece in 0..answer.tiles.size {
        if @tables().any_carries(old patches, answer, piece)
            or (answer.puzzle == @puzzle and moves_within(answer, piece, motion, overlap)) {
          @tables().any_carries(patches, answer, piece)
            or (answer.puzzle == @puzzle and moves_within(answer, piece, motion, left))
        }
      }
    }

    part = @flood(start, left)
    spec before = left
    left.remove_all(part)
    prove every answer: Answer {
      every piece in 0..answer.tiles.size {
        if answer.puzzle == @puzzle and moves_within(answer, piece, motion, before) {
          moves_within(answer, piece, motion, part) or moves_within(answer, piece, motion, left)
        }
      }
    } by {
      if answer.squares(piece, 0).first_where(square => part.holds(square)) is some(square) {
        flood_reaches_piece(self, answer, square, before, part)
      }
    }

    patches.push(@patch_of(way, shift, part))
  }
}

inline fn Overlays.patch_of<B: Bitboard>(
  self,
  way: Orientation,
  shift: Square,
  part: B,
) -> Patch<B> {
  spec motion = motion_of(way, shift)
  proved require @is_laid_out() and lands(@puzzle, motion, part)
  claim every answer: Answer {
    every piece in 0..answer.tiles.size {
      if answer.puzzle == @puzzle and moves_within(answer, piece, motion, part) {
        @tables().carries(result, answer, piece)
      }
    }
  } by {
    patch_carries(@tables(), result, part, answer, piece)
  }

  var patch = Patch {
    squares: part,
    size: part.count(),
    orientation: way,
    cells_start: 2 * @area * way.rank(),
    forward: cell_of(shift, @puzzle.second),
    backward: -cell_of(way.inverse().apply(shift), @puzzle.first),
  }

  patch.squares = @with_partners(patch, part)
  patch
}

fn put_largest_first<B: Bitboard>(edit patches: List<Patch<B>>) {
  claim is_largest_first(patches)
  claim every patch in old patches {
    any kept in patches { identical(kept, patch) }
  }

  patches.sort_by_int(patch => -patch.size)
}

fn Overlays.index_patches<B: Bitboard>(edit self) {
  proved require is_largest_first(@patches)
  claim @is_indexed()

  row_size = @patches.size.ceil_div(64)
  var holders = List.filled(2 * @area * row_size, u64(0))
  for index, patch in @patches {
    for square in patch.squares.squares() {
      invariant lists_holders(holders, row_size, @patches, index)
      invariant every other: Int {
        if patch.squares.holds(other) {
          _rest.has_left(other) or is_in(holders, other * row_size, index)
        }
      }

      put_in(edit holders, square * row_size, index)
    }
  }

  (@holders, @row_size) = (holders, row_size)
  @patches_from_size =
    List.filled_by(@area + 1, size => @patches.partition_point(patch => patch.size >= size))
  @halves = List.filled(4, @nothing)
  for square in 0..2 * @area { @halves[2 * square / @area].add(square) }
}

// Sets a patch's bit in the row that begins at `start`.
inline fn put_in(edit holders: [u64], start: Int, patch: Size) {
  claim is_in(holders, start, patch)
  claim every row: Int {
    every other: Int {
      if is_in(old holders, row, other) { is_in(holders, row, other) }
    }
  }

  holders[start + patch / 64] |= u64(1) << (patch % 64)
}

// The same as `partner`, for claims.
pub spec fn Overlays.partner_of(self, patch: Patch<B>, square: Int) -> Int {
  @tables().partner(patch, square)
}

// All that a search needs to know of the overlays, if it's not to miss this answer.
pub spec fn Overlays.is_for<B: Bitboard>(self, answer: Answer) -> Bool {
  answer.puzzle == @puzzle and @is_laid_out() and @is_indexed() and @has_every_piece()
}

// Each piece of any answer has a patch.
pub spec fn Overlays.has_every_piece<B: Bitboard>(self) -> Bool {
  opaque

  every answer: Answer {
    every piece in 0..answer.tiles.size {
      if answer.puzzle == @puzzle { @tables().any_carries(@patches, answer, piece) }
    }
  }
}

pub spec fn Overlays.carries<B: Bitboard>(self, patch: Int, answer: Answer, piece: Int) -> Bool {
  0 <= patch < @patches.size and @tables().carries(@patches[patch], answer, piece)
}

// The patch that a search should choose for one of an answer's pieces.
pub spec fn Overlays.patch_for<B: Bitboard>(self, answer: Answer, piece: Int) -> Int {
  opaque

  claim if @is_for(answer) and 0 <= piece < answer.tiles.size {
    @carries(result, answer, piece)
      and @patches[result].orientation == answer.way(piece)
      and answer.puzzle.min_size <= answer.size(piece) <= min(@patches[result].size, @area)
      and every square: Int {
        if answer.owner(square) == piece { @patches[result].squares.holds(square) }
      }
  } by {
    piece_is_large_enough(answer, piece)
    sizes_fit_the_area(answer, [piece])
    unfold @has_every_piece()
    unfold @tables().any_carries(@patches, answer, piece)
    prove @carries(result, answer, piece)
  }

  @patches.find_where(patch => @tables().carries(patch, answer, piece)) else -1
}

pub spec fn Overlays.is_laid_out<B: Bitboard>(self) -> Bool {
  @area == @puzzle.first.squares.size == @puzzle.second.squares.size
    and (every square: Int { not @nothing.holds(square) })
    and (every square: Int { @first.holds(square) == (0 <= square < @area) })
    and (every square: Int { @all.holds(square) == (0 <= square < 2 * @area) })
    and links_all(@neighbors, @puzzle)
    and @tables().are_filled()
}
