part of overlays

// Neighbors and floods

spec fn links<B: Bitboard>(neighbors: [B], from: Int, to: Int) -> Bool {
  opaque

  neighbors.get(from) is some(beside) and beside.holds(to)
}

spec fn keeps_links<B: Bitboard>(before: [B], after: [B]) -> Bool {
  every from: Int {
    every to: Int {
      if links(before, from, to) { links(after, from, to) }
    }
  }
}

// Those of a shape's first `count` squares that are side by side are linked.
spec fn has_links<B: Bitboard>(
  neighbors: [B],
  shape: Shape,
  first_number: Int,
  count: Int,
) -> Bool {
  require count <= shape.squares.size

  every a in 0..count {
    every b in 0..count {
      if shape.squares[a].place().is_beside(shape.squares[b].place()) {
        links(neighbors, first_number + a, first_number + b)
      }
    }
  }
}

spec fn links_all<B: Bitboard>(neighbors: [B], puzzle: Puzzle) -> Bool {
  opaque

  area = puzzle.first.squares.size
  every a in 0..area {
    every b in 0..area {
      if are_neighbors(puzzle, a, b) { links(neighbors, a, b) }
    }
  }
}

// A flood has gone on from each square that it has reached, except those of the latest wave.
pub spec fn Overlays.has_spread<B: Bitboard>(self, reached: B, region: B, wave: B) -> Bool {
  every from: Int {
    every to: Int {
      if reached.holds(from) and links(@neighbors, from, to) and region.holds(to) {
        reached.holds(to) or wave.holds(from)
      }
    }
  }
}

pub spec fn has_piece<B: Bitboard>(board: B, answer: Answer, piece: Int) -> Bool {
  every square in answer.squares(piece, 0) { board.holds(square) }
}

pub proof fn flood_reaches_piece<B: Bitboard>(
  overlays: Overlays<B>,
  answer: Answer,
  start: Int,
  region: B,
  reached: B,
) {
  require overlays.is_laid_out(), answer.puzzle == overlays.puzzle, 0 <= start < overlays.area
  require overlays.has_spread(reached, region, overlays.nothing), reached.holds(start)
  require has_piece(region, answer, answer.owner(start))
  claim has_piece(reached, answer, answer.owner(start))

  piece_holds_together(answer, start, reached.shared_with(reached))
}

// Cells

spec fn cell_at(at: Place, width: Int) -> Int {
  opaque

  at.y * width + at.x
}

proof fn earlier_cells(shape: Shape, index: Int) {
  require 0 <= index < shape.squares.size

  spec square = shape.squares[index]
  spec cell = cell_at(square.place(), shape.width)
  claim 0 <= cell < shape.width * shape.height
  claim every i in 0..index { 0 <= cell_at(shape.squares[i].place(), shape.width) < cell }
  claim every i in 0..index {
    apart = cell - cell_at(shape.squares[i].place(), shape.width)
    if shape.squares[i].place().is_beside(square.place()) {
      (square.x > 0 and apart == 1) or (square.y > 0 and apart == shape.width)
    }
  }
}

spec fn has_squares(
  square_in: [Int],
  start: Int,
  shape: Shape,
  first_number: Int,
  count: Int,
) -> Bool {
  require count <= shape.squares.size

  every i in 0..count {
    square_in.get(start + cell_at(shape.squares[i].place(), shape.width)) == first_number + i
  }
}

spec fn cell_across(puzzle: Puzzle, way: Orientation, square: Int) -> Int {
  opaque

  if square < puzzle.first.squares.size {
    puzzle.first.width * puzzle.first.height
      + cell_at(way.carry(place_of(puzzle, square)), puzzle.second.width)
  } else {
    cell_at(way.inverse().carry(place_of(puzzle, square)), puzzle.first.width)
  }
}

spec fn has_cells(puzzle: Puzzle, cells: [Int], way_count: Int) -> Bool {
  area = puzzle.first.squares.size
  every way: Orientation {
    every square in 0..2 * area {
      if way.rank() < way_count {
        cells.get(2 * area * way.rank() + square) == cell_across(puzzle, way, square)
      }
    }
  }
}

// All that a square's partner depends on, besides its patch.
pub spec data Tables { puzzle: Puzzle, area: Int, square_in: List<Int>, cells: List<Int> }

pub spec fn Overlays.tables(self) -> Tables {
  Tables { puzzle: @puzzle, area: @area, square_in: @square_in, cells: @cells }
}

spec fn Tables.are_filled(self) -> Bool {
  opaque

  (first, second) = (@puzzle.first, @puzzle.second)
  @area == first.squares.size == second.squares.size
    and has_squares(@square_in, 0, first, 0, @area)
    and has_squares(@square_in, first.width * first.height, second, @area, @area)
    and has_cells(@puzzle, @cells, 8)
}

spec fn Tables.partner<B>(self, patch: Patch<B>, square: Int) -> Int {
  look_up(
    @square_in,
    @cells,
    patch.cells_start + square,
    if square < @area { patch.forward } else { patch.backward },
  )
}

spec fn look_up(square_in: [Int], cells: [Int], at: Int, shift: Int) -> Int {
  opaque

  claim Int.min_value() <= result <= Int.max_value()

  cell = cells.get(at) else return -1
  found = square_in.get(cell + shift) else -1
  if Int.min_value() <= found <= Int.max_value() { found } else { -1 }
}

proof fn shifts_find_partners(tables: Tables, motion: Motion, a: Int, b: Int) {
  require tables.are_filled(), lays_on(tables.puzzle, motion, a, b)

  spec puzzle = tables.puzzle
  spec start = 2 * tables.area * motion.way.rank()
  spec forward = cell_at(motion.shift, puzzle.second.width)
  spec backward = -cell_at(motion.way.inverse().carry(motion.shift), puzzle.first.width)
  claim look_up(tables.square_in, tables.cells, start + a, forward) == b
  claim look_up(tables.square_in, tables.cells, start + b, backward) == a

  from = puzzle.first.squares[a].place()
  to = puzzle.second.squares[b - tables.area].place()
  prove place_of(puzzle, a) == from and place_of(puzzle, b) == to
  cells_are_linear(motion, from, puzzle.first.width)
  cells_are_linear(motion, from, puzzle.second.width)
  prove tables.cells.get(start + a) == cell_across(puzzle, motion.way, a)
}

proof fn cells_are_linear(motion: Motion, at: Place, width: Int) {
  spec back = motion.way.inverse()
  claim cell_at(motion.carry(at), width)
    == cell_at(motion.way.carry(at), width) + cell_at(motion.shift, width)
  claim cell_at(back.carry(motion.carry(at)), width)
    == cell_at(at, width) + cell_at(back.carry(motion.shift), width)
}

// Overlaps

spec fn motion_of(way: Orientation, shift: Square) -> Motion {
  Motion { way, shift: shift.place() }
}

spec fn lays_on(puzzle: Puzzle, motion: Motion, a: Int, b: Int) -> Bool {
  opaque

  claim if result {
    0 <= a < puzzle.first.squares.size <= b < puzzle.first.squares.size + puzzle.second.squares.size
  }

  area = puzzle.first.squares.size
  0 <= a < area <= b < area + puzzle.second.squares.size
    and motion.carry(place_of(puzzle, a)) == place_of(puzzle, b)
}

spec fn lands<B: Bitboard>(puzzle: Puzzle, motion: Motion, squares: B) -> Bool {
  every a: Int {
    if squares.holds(a) {
      any b: Int { lays_on(puzzle, motion, a, b) }
    }
  }
}

spec fn is_noted<B: Bitboard>(overlaps: Map<Square, B>, shift: Square, square: Int) -> Bool {
  opaque

  overlaps.get(shift) is some(overlap) and overlap.holds(square)
}

spec fn all_land<B: Bitboard>(puzzle: Puzzle, way: Orientation, overlaps: Map<Square, B>) -> Bool {
  every shift, overlap in overlaps { lands(puzzle, motion_of(way, shift), overlap) }
}

// Each pair of squares before these two is in its shift's overlap.
spec fn have_met<B: Bitboard>(
  puzzle: Puzzle,
  way: Orientation,
  overlaps: Map<Square, B>,
  next_a: Int,
  next_b: Int,
) -> Bool {
  area = puzzle.first.squares.size
  every a in 0..area {
    every b in 0..puzzle.second.squares.size {
      if a < next_a or (a == next_a and b < next_b) { has_met(puzzle, way, overlaps, a, b) }
    }
  }
}

spec fn has_met<B: Bitboard>(
  puzzle: Puzzle,
  way: Orientation,
  overlaps: Map<Square, B>,
  a: Int,
  b: Int,
) -> Bool {
  opaque

  any shift: Square {
    lays_on(puzzle, motion_of(way, shift), a, puzzle.first.squares.size + b)
      and is_noted(overlaps, shift, a)
  }
}

spec fn moves_within<B: Bitboard>(answer: Answer, piece: Int, motion: Motion, squares: B) -> Bool {
  opaque

  require 0 <= piece < answer.tiles.size
  claim if result {
    any square: Int { squares.holds(square) }
  } by {
    piece_is_large_enough(answer, piece)
    prove squares.holds(answer.squares(piece, 0)[0])
  }

  answer.tiles[piece].motion == motion and has_piece(squares, answer, piece)
}

proof fn piece_has_an_overlap<B: Bitboard>(answer: Answer, piece: Int, overlaps: Map<Square, B>) {
  require 0 <= piece < answer.tiles.size

  spec way = answer.way(piece)

  require have_met(answer.puzzle, way, overlaps, answer.area(), 0)

  claim any shift, overlap in overlaps {
    moves_within(answer, piece, motion_of(way, shift), overlap)
  }

  motion = answer.tiles[piece].motion
  piece_is_large_enough(answer, piece)
  prove every a in answer.squares(piece, 0) {
    any shift: Square {
      shift.place() == motion.shift and is_noted(overlaps, shift, a)
    }
  } by {
    squares_pair_up(answer, a)
    prove has_met(answer.puzzle, way, overlaps, a, answer.mate(a) - answer.area())
  }

  prove any shift: Square {
    shift.place() == motion.shift and is_noted(overlaps, shift, answer.squares(piece, 0)[0])
  }

  found = Square { x: motion.shift.x, y: motion.shift.y }
  prove overlaps.get(found) is some(overlap)
    and moves_within(answer, piece, motion_of(way, found), overlap)
}

// Patches

// The patch holds a piece, and its partners for that piece's squares are the answer's.
pub spec fn Tables.carries<B: Bitboard>(self, patch: Patch<B>, answer: Answer, piece: Int) -> Bool {
  opaque

  0 <= piece < answer.tiles.size
    and patch.orientation == answer.way(piece)
    and patch.size >= answer.size(piece)
    and (every square: Int {
      if answer.owner(square) == piece {
        patch.squares.holds(square) and @partner(patch, square) == answer.mate(square)
      }
    })
    and (every square: Int {
      if patch.squares.holds(square) and answer.owner(@partner(patch, square)) == piece {
        answer.owner(square) == piece
      }
    })
}

pub spec fn Tables.any_carries<B: Bitboard>(
  self,
  patches: [Patch<B>],
  answer: Answer,
  piece: Int,
) -> Bool {
  opaque

  any patch in patches { @carries(patch, answer, piece) }
}

proof fn patch_carries<B: Bitboard>(
  tables: Tables,
  patch: Patch<B>,
  part: B,
  answer: Answer,
  piece: Int,
) {
  require 0 <= piece < answer.tiles.size, tables.are_filled(), tables.puzzle == answer.puzzle

  spec motion = answer.tiles[piece].motion

  require lands(tables.puzzle, motion, part), has_piece(part, answer, piece)
  require patch.orientation == motion.way, patch.size == part.shared_with(part).size
  require patch.cells_start == 2 * tables.area * motion.way.rank()
  require patch.forward == cell_at(motion.shift, tables.puzzle.second.width)
  require patch.backward
    == -cell_at(motion.way.inverse().carry(motion.shift), tables.puzzle.first.width)
  require every a: Int {
    if part.holds(a) {
      patch.squares.holds(a) and patch.squares.holds(tables.partner(patch, a))
    }
  }

  require every square: Int {
    if patch.squares.holds(square) {
      part.holds(square) or any a: Int { part.holds(a) and tables.partner(patch, a) == square }
    }
  }

  claim tables.carries(patch, answer, piece)

  prove every a: Int {
    every b: Int {
      if lays_on(tables.puzzle, motion, a, b) {
        tables.partner(patch, a) == b and tables.partner(patch, b) == a
      }
    }
  } by {
    shifts_find_partners(tables, motion, a, b)
  }

  prove every square: Int {
    if answer.owner(square) == piece {
      patch.squares.holds(square)
        and tables.partner(patch, square) == answer.mate(square)
        and answer.owner(answer.mate(square)) == piece
    }
  } by {
    squares_pair_up(answer, square)
    a = min(square, answer.mate(square))
    prove lays_on(tables.puzzle, motion, a, max(square, answer.mate(square)))
  }

  no_more_than(answer.squares(piece, 0), part.shared_with(part))
}

// The index

pub spec fn Overlays.is_indexed<B: Bitboard>(self) -> Bool {
  opaque

  claim if result { is_largest_first(@patches) }

  is_largest_first(@patches)
    and @patches.size <= 64 * @row_size
    and lists_holders(@holders, @row_size, @patches, @patches.size)
    and every size, end in @patches_from_size {
      every at, patch in @patches {
        if patch.size >= size { at < end }
      }
    }
}

pub spec fn is_largest_first<B>(patches: [Patch<B>]) -> Bool {
  every j in 0..patches.size {
    every i in 0..j { patches[i].size >= patches[j].size }
  }
}

spec fn lists_holders<B: Bitboard>(
  holders: [u64],
  row_size: Int,
  patches: [Patch<B>],
  count: Int,
) -> Bool {
  require count <= patches.size

  every at in 0..count {
    every square: Int {
      if patches[at].squares.holds(square) { is_in(holders, square * row_size, at) }
    }
  }
}

spec fn is_in(words: [u64], start: Int, patch: Int) -> Bool {
  opaque

  patch >= 0 and words.get(start + patch / 64) is some(word) and has_bit(word, patch % 64)
}

spec fn is_in_all(rows: [[u64]], patch: Int) -> Bool {
  every row in rows { is_in(row, 0, patch) }
}

pub spec fn Holders.has_left<m>(self, patch: Int) -> Bool {
  opaque

  bit = patch - 64 * (@next_group - 1)
  patch < @end and if bit < 64 { has_bit(@bits, bit) } else { is_in_all(@rows, patch) }
}

pub spec fn Covers.has_left<B: Bitboard>(self, patch: Int) -> Bool {
  opaque

  @probed.has_left(patch)
    and @patches.get(patch) is some(found)
    and found.squares.includes(@squares)
}
