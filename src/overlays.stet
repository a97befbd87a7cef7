// Every way to lay the first silhouette over the second, as bitboards.
//
// One board holds both silhouettes: with an area of n, the first has squares 0..n and the second
// has n..2n, each in reading order. So one operation tests both arrangements at once.
//
// A move lays some squares of the first silhouette on squares of the second, which are their
// *partners*. A *patch* is a connected part of that overlap, together with its partners. Any piece
// lies within a patch, so choosing a move for a piece comes down to choosing a patch.
import ./bitboard { Bitboard }
import ./cut { Puzzle }
import ./moves { Orientation }
import ./shape { Shape, Square }

// size counts the squares in one silhouette. The private fields locate partners.
pub type Patch<B> {
  pub readonly squares: B,
  pub readonly size: Int,
  pub readonly orientation: Orientation,
  cells_start: Int,
  forward: Int,
  backward: Int,
}

pub type Overlays<B> {
  pub readonly puzzle: Puzzle,
  pub readonly area: Int,
  pub readonly nothing: B,
  pub readonly first: B,  // The squares of the first silhouette.
  pub readonly all: B,
  pub readonly neighbors: List<B>,
  pub readonly patches: List<Patch<B>> = [],  // The largest comes first.

  // For each group of 64 patches, a word for each square, which says which patches hold it.
  holders: List<u64> = [],

  // The silhouettes' boxes lie one after the other in a row of cells, and square_in says what's in
  // each. For each orientation, cells says where each square falls in the other silhouette's box.
  // A cell is linear in x and y, so a shift just adds a patch's `forward` or `backward` to it.
  square_in: List<Int>,
  cells: List<Int> = [],
}

pub fn overlays_of<B: Bitboard>(puzzle: Puzzle) -> Overlays<B> {
  require puzzle.first.area() == puzzle.second.area()

  var overlays = lay_out<B>(puzzle)
  for orientation in moves.orientations(puzzle.is_one_sided) {
    overlays.add_patches(puzzle.first, puzzle.second, orientation)
  }

  overlays.patches.sort_by_int(patch => -patch.size)
  overlays.index_patches()
  overlays
}

// Returns where a board's squares lie in the first silhouette, and in the second.
pub fn Overlays.places<B: Bitboard>(self, squares: B) -> (List<Square>, List<Square>) {
  (
    squares.within(@first).list().map(square => @puzzle.first.squares[square]),
    squares.without(@first).list().map(square => @puzzle.second.squares[square - @area]),
  )
}

pub inline fn Overlays.only<B: Bitboard>(self, square: Int) -> B {
  var board = copy @nothing
  board.add(square)
  board
}

pub inline fn Overlays.other_silhouette<B: Bitboard>(self, square: Int) -> B {
  if square < @area { @all.without(@first) } else { @first }
}

// The square has to be in the patch.
pub inline fn Overlays.partner(self, patch: Patch<B>, square: Int) -> Int {
  shift = if square < @area { patch.forward } else { patch.backward }
  @square_in[@cells[patch.cells_start + square] + shift]
}

pub inline fn Overlays.with_partners<B: Bitboard>(self, patch: Patch<B>, squares: B) -> B {
  var both = copy squares
  squares.each_square(square => both.add(@partner(patch, square)))
  both
}

// Returns the squares of `region` that `start` is joined to, in its own silhouette.
pub inline fn Overlays.flood<B: Bitboard>(self, start: Int, region: B) -> B {
  var reached = @only(start), wave = @only(start)
  while not wave.is_empty() {
    var next = copy @nothing
    wave.each_square(square => next.add_all(@neighbors[square]))
    next.keep_only(region)
    next.remove_all(reached)
    reached.add_all(next)
    wave = next
  }

  reached
}

// Visits the patches that hold all of `squares` and have at least `min_size` squares, from the
// largest down, until `visit` returns false. It tests 64 patches at a time.
pub inline fn Overlays.each_holder<B: Bitboard>(
  self,
  squares: B,
  min_size: Int,
  visit: fn(Int) -> Bool,
) {
  require not squares.is_empty()

  for group in 0..@patches.size.ceil_div(64) {
    if @patches[64 * group].size < min_size { return }
    words = @holders.chunk(group, 2 * @area)
    var left = u64.max_value()
    _ = squares.first_where(square => {
      left &= words[square]
      left == 0
    })

    while left != 0 {
      patch = 64 * group + left.trailing_zeros()
      if @patches[patch].size < min_size or not visit(patch) { return }
      left &= left - 1
    }
  }
}

fn cell_of(square: Square, shape: Shape) -> Int { square.y * shape.width + square.x }
fn cell_count(shape: Shape) -> Int { shape.width * shape.height }

// Numbers the squares, and finds their neighbors.
fn lay_out<B: Bitboard>(puzzle: Puzzle) -> Overlays<B> {
  area = puzzle.first.area()
  nothing = B.with_room(2 * area)
  var overlays = Overlays {
    puzzle,
    area,
    nothing,
    first: nothing,
    all: nothing,
    neighbors: List.filled(2 * area, nothing),
    square_in: [],
  }

  overlays.add_silhouette(puzzle.first, 0)
  overlays.first = overlays.all
  overlays.add_silhouette(puzzle.second, area)
  overlays
}

fn Overlays.add_silhouette<B: Bitboard>(edit self, shape: Shape, first_number: Int) {
  start = @square_in.size
  @square_in.grow_by(cell_count(shape), -1)
  for index, square in shape.squares {
    (number, cell) = (first_number + index, start + cell_of(square, shape))
    @square_in[cell] = number
    @all.add(number)
    if square.x > 0 { @join(number, @square_in[cell - 1]) }
    if square.y > 0 { @join(number, @square_in[cell - shape.width]) }
  }
}

// `other` is negative if its cell is empty.
fn Overlays.join<B: Bitboard>(edit self, square: Int, other: Int) {
  if other < 0 { return }
  @neighbors[square].add(other)
  @neighbors[other].add(square)
}

fn Overlays.add_patches<B: Bitboard>(edit self, first: Shape, second: Shape, way: Orientation) {
  cells_start = @cells.size
  for square in first.squares {
    @cells.push(cell_count(first) + cell_of(way.apply(square), second))
  }

  for square in second.squares { @cells.push(cell_of(way.inverse().apply(square), first)) }

  // Each pair of squares meets under just one shift.
  var overlaps = Map<Square, B>()
  for a, from in first.squares {
    turned = way.apply(from)
    for to in second.squares {
      shift = Square { x: to.x - turned.x, y: to.y - turned.y }
      overlaps.get_or_insert_by(shift, () => @nothing).add(a)
    }
  }

  for shift, overlap in overlaps {
    var left = copy overlap
    while left.lowest() is some(start) {
      part = @flood(start, left)
      left.remove_all(part)
      var patch = Patch {
        squares: part,
        size: part.count(),
        orientation: way,
        cells_start,
        forward: cell_of(shift, second),
        backward: -cell_of(way.inverse().apply(shift), first),
      }

      patch.squares = @with_partners(patch, part)
      @patches.push(patch)
    }
  }
}

fn Overlays.index_patches<B: Bitboard>(edit self) {
  var holders = List.filled(@patches.size.ceil_div(64) * 2 * @area, u64(0))
  for index, patch in @patches {
    edit words = holders.chunk(index / 64, 2 * @area)
    patch.squares.each_square(square => words[square] |= u64(1) << (index % 64))
  }

  @holders = holders
}
