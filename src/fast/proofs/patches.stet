part of patches

// What the tables mean

pub spec fn Patches.is_sound<n>(self, grid: Grid<n>) -> Bool {
  opaque

  claim if result {
    grid.is_sound() and @count == @sizes.size and are_largest_first(@sizes, @from_size)
  }

  usable = @end_for(grid.puzzle.min_size)
  grid.is_sound()
    and @count == @sizes.size
    and @count == @moves.size
    and @count < @squares.size
    and (every id in 0..@count { @entry(id).is_sound(grid) })
    and @has_every_piece(grid)
    and are_largest_first(@sizes, @from_size)
    and @has_full_rows(usable)
    and @has_rows(usable)
    and (n > 2 or @has_partners(grid, usable))
}

// A patch that's large enough for a piece is in every table.
pub spec fn Patches.is_usable<n>(self, grid: Grid<n>, id: Int) -> Bool {
  opaque

  claim if result {
    @has(id)
      and @entry(id).is_sound(grid)
      and (every word in 0..2 * n + 1 { @is_in_row(rows_per_word * word, id) })
      and every square: Int {
        if @squares[id].holds(square) {
          @is_in_row(row_for(square), id) and (n > 2 or @has_partner(grid, id, square))
        }
      }
  } by {
    unfold @is_sound(grid)
  }

  @is_sound(grid) and 0 <= id < min(@count, @end_for(grid.puzzle.min_size))
}

pub spec data Entry<n> { squares: Board<n>, move: RingMove, size: u8 }

spec fn Patches.has<n>(self, id: Int) -> Bool {
  0 <= id < min(@squares.size, min(@moves.size, @sizes.size))
}

spec fn Patches.entry<n>(self, id: Int) -> Entry<n> {
  require @has(id)

  Entry { squares: @squares[id], move: @moves[id], size: @sizes[id] }
}

spec fn Entry.is_sound<n>(self, grid: Grid<n>) -> Bool {
  grid.is_true(@move) and is_paired(grid, @move, @squares)
}

// The squares come with their partners.
pub spec fn is_paired<n>(grid: Grid<n>, move: RingMove, squares: Board<n>) -> Bool {
  every square: Int {
    if grid.all.holds(square) {
      squares.holds(square) == squares.holds(grid.across(move, square))
    } else {
      not squares.holds(square)
    }
  }
}

spec fn Entry.suits<n>(self, grid: Grid<n>, answer: Answer, piece: Int) -> Bool {
  0 <= piece < answer.tiles.size
    and @move.way == answer.way(piece).rank()
    and @size >= answer.size(piece)
    and grid.follows(@move, answer, piece)
    and every square: Int {
      if grid.owner(answer, square) == piece { @squares.holds(square) }
    }
}

// The same, for proofs that only pass it on.
spec fn Entry.carries<n>(self, grid: Grid<n>, answer: Answer, piece: Int) -> Bool {
  opaque

  @suits(grid, answer, piece)
}

spec fn Patches.has_every_piece<n>(self, grid: Grid<n>) -> Bool {
  opaque

  every answer: Answer {
    every piece in 0..answer.tiles.size {
      if grid.is_for(answer) {
        any id in 0..@count { @has(id) and @entry(id).carries(grid, answer, piece) }
      }
    }
  }
}

spec fn are_largest_first(sizes: [u8], from_size: [Int]) -> Bool {
  (every j in 0..sizes.size {
    every i in 0..j { sizes[i] >= sizes[j] }
  })
    and every size, end in from_size {
      every id, other in sizes { other < size or id < end }
    }
}

// The same as `at_least`, for claims.
pub spec fn Patches.end_for<n>(self, size: Int) -> Int {
  opaque

  claim if are_largest_first(@sizes, @from_size) {
    every id, other in @sizes { other < size or id < result }
  }

  @from_size.get(min(size, @from_size.size - 1)) else @sizes.size
}

pub spec fn row_for(square: Int) -> Int { rows_per_word * (square / 64) + square % 64 + 1 }

pub spec fn Patches.is_in_row<n>(self, row: Int, id: Int) -> Bool {
  is_listed<n>(@holders, row, id)
}

pub spec fn is_listed<n>(holders: [Block<n>], row: Int, id: Int) -> Bool {
  opaque

  claim if result {
    0 <= row <= 2 * n * rows_per_word and 0 <= id < block_size * holders.size
  }

  0 <= row <= 2 * n * rows_per_word
    and 0 <= id < block_size * holders.size
    and has_bit(holders[id / block_size][row][id / 64 % row_words], id % 64)
}

pub spec fn Holders.has_left<n>(self, id: Int) -> Bool {
  opaque

  bit = id - 64 * (@next_group - 1)
  id < @end
    and if bit < 64 { has_bit(@bits, bit) } else { @patches.is_in_row(row_for(@square), id) }
}

spec fn Patches.has_full_rows<n>(self, end: Int) -> Bool {
  every word in 0..2 * n + 1 {
    every id in 0..end { @is_in_row(rows_per_word * word, id) }
  }
}

spec fn Patches.has_rows<n>(self, end: Int) -> Bool {
  every id in 0..min(end, @squares.size) {
    every square: Int {
      if @squares[id].holds(square) { @is_in_row(row_for(square), id) }
    }
  }
}

spec fn Patches.has_partners<n>(self, grid: Grid<n>, end: Int) -> Bool {
  every id in 0..min(end, @squares.size) {
    every square: Int {
      if @squares[id].holds(square) { @has_partner(grid, id, square) }
    }
  }
}

spec fn Patches.has_partner<n>(self, grid: Grid<n>, id: Int, square: Int) -> Bool {
  opaque

  0 <= square < 128 * n
    and square % 64 < grid.per_word
    and @moves.get(id) is some(move)
    and @partners.get((2 * n * id + square / 64) * grid.per_word + square % 64) is some(partner)
    and partner == grid.across(move, square) % (64 * n)
}

// How the patches are found

spec fn Overlap.is_sound<n>(self, grid: Grid<n>) -> Bool {
  grid.is_true(@move) and every square: Int {
    if @squares.holds(square) {
      grid.all.holds(square) and grid.all.holds(grid.across(@move, square))
    }
  }
}

spec fn Overlap.has_piece<n>(self, grid: Grid<n>, answer: Answer, piece: Int) -> Bool {
  opaque

  claim if result { @squares.holds(grid.square_of(answer, piece)) }

  grid.is_for(answer)
    and 0 <= piece < answer.tiles.size
    and @move.way == answer.way(piece).rank()
    and grid.follows(@move, answer, piece)
    and grid.has_piece(@squares, answer, piece)
}

// `place_of` leads from each shift to the one overlap that has it, if there is one.
spec fn are_placed<n>(grid: Grid<n>, way: Way, overlaps: [Overlap<n>], place_of: [u16]) -> Bool {
  place_of.size == cell_count
    and (every at, overlap in overlaps {
      overlap.is_sound(grid)
        and overlap.move.way == way
        and place_of[overlap.move.shifts[0] % cell_count] == at + 1
    })
    and every shift, place in place_of {
      place == 0
        or (place <= overlaps.size and overlaps[place - 1].move.shifts[0] % cell_count == shift)
    }
}

spec fn has_met<n>(grid: Grid<n>, overlaps: [Overlap<n>], a: Int, b: Int) -> Bool {
  opaque

  claim if result { 0 <= a < spot_count and 0 <= b < spot_count }

  any overlap in overlaps {
    overlap.squares.holds(a) and grid.across(overlap.move, a) == b
  }
}

spec fn have_met<n>(grid: Grid<n>, overlaps: [Overlap<n>], firsts: [Int], seconds: [Int]) -> Bool {
  every a in firsts {
    every b in seconds { has_met(grid, overlaps, a, b) }
  }
}

proof fn piece_has_an_overlap<n>(
  grid: Grid<n>,
  overlaps: [Overlap<n>],
  answer: Answer,
  piece: Int,
) {
  require grid.is_for(answer), 0 <= piece < answer.tiles.size
  require every overlap in overlaps {
    grid.is_true(overlap.move) and overlap.move.way == answer.way(piece).rank()
  }

  require overlaps.all_distinct(overlap => overlap.move.shifts[0] % cell_count)
  require every a in 0..64 * n {
    every b in 64 * n..128 * n {
      if grid.all.holds(a) and grid.all.holds(b) { has_met(grid, overlaps, a, b) }
    }
  }

  claim any overlap in overlaps { overlap.has_piece(grid, answer, piece) }

  start = grid.square_of(answer, piece)
  spots_pair_up(grid, answer, start)
  prove has_met(grid, overlaps, start, grid.mate(answer, start))
  found = overlaps[
    overlaps.find_where(overlap => grid.across(overlap.move, start) == grid.mate(answer, start))
      else -1
  ]
  one_square_is_enough(grid, found.move, answer, start)
  prove every square in 0..64 * n {
    if grid.owner(answer, square) == piece { found.squares.holds(square) }
  } by {
    prove has_met(grid, overlaps, square, grid.mate(answer, square))
    joining_is_true(grid, found.move.way, square, grid.mate(answer, square))
  }
}

proof fn part_makes_a_patch<n>(grid: Grid<n>, left: Overlap<n>, part: Half<n>, entry: Entry<n>) {
  require left.is_sound(grid),
    grid.is_closed(part, left.squares),
    entry.move == left.move,
    entry.size == part.members().size
  require every square: Int {
    entry.squares.holds(square)
      == (part.holds(square)
        or (grid.all.holds(square) and part.holds(grid.across(left.move, square))))
  }

  claim entry.is_sound(grid)
  claim every answer: Answer {
    every piece in 0..answer.tiles.size {
      if left.has_piece(grid, answer, piece) {
        entry.carries(grid, answer, piece)
          or Overlap { move: left.move, squares: left.squares.without(part) }.has_piece(
            grid, answer, piece,
          )
      }
    }
  } by {
    unfold left.has_piece(grid, answer, piece)
    if part.members().first_where(square => grid.owner(answer, square) == piece) is some(start) {
      flood_reaches_piece(grid, answer, start, left.squares, part)
      half_has_piece(grid, answer, part, piece)
      prove entry.carries(grid, answer, piece)
    }
  }
}

spec fn Found.entries<n>(self) -> [Entry<n>] {
  opaque

  range_list(0, @sizes.size)
    .map(id => Entry { squares: @squares[id], move: @moves[id], size: @sizes[id] })
}

spec fn Found.is_sound<n>(self, grid: Grid<n>) -> Bool {
  every entry in @entries() { entry.is_sound(grid) }
}

spec fn Found.is_like<n>(self, other: Found<n>) -> Bool {
  (every entry in @entries() { other.entries().has(entry) })
    and every entry in other.entries() { @entries().has(entry) }
}

spec fn Found.has_piece<n>(self, grid: Grid<n>, answer: Answer, piece: Int) -> Bool {
  any entry in @entries() { entry.carries(grid, answer, piece) }
}

// It has each piece that's in one of the first orientations.
spec fn Found.has_ways<n>(self, grid: Grid<n>, ways_done: Int) -> Bool {
  every answer: Answer {
    every piece in 0..answer.tiles.size {
      if grid.is_for(answer) and answer.way(piece).rank() < ways_done {
        @has_piece(grid, answer, piece)
      }
    }
  }
}

spec fn Found.has_split<n>(self, grid: Grid<n>, overlaps: [Overlap<n>]) -> Bool {
  every answer: Answer {
    every piece in 0..answer.tiles.size {
      every overlap in overlaps {
        if overlap.has_piece(grid, answer, piece) { @has_piece(grid, answer, piece) }
      }
    }
  }
}

// It has the pieces that it had, and those of the overlap that aren't in what's left of it.
spec fn Found.has_gained<n>(
  self,
  before: Found<n>,
  grid: Grid<n>,
  overlap: Overlap<n>,
  left: Half<n>,
) -> Bool {
  every answer: Answer {
    every piece in 0..answer.tiles.size {
      if before.has_piece(grid, answer, piece)
          or (overlap.has_piece(grid, answer, piece)
            and not Overlap { move: overlap.move, squares: left }.has_piece(grid, answer, piece)) {
        @has_piece(grid, answer, piece)
      }
    }
  }
}

proof fn found_makes_patches<n>(grid: Grid<n>, found: Found<n>, patches: Patches<n>) {
  require found.is_sound(grid), found.has_ways(grid, way_count), patches.count == found.sizes.size
  require found.squares.is_prefix_of(patches.squares),
    patches.moves == found.moves,
    patches.sizes == found.sizes
  claim patches.has_every_piece(grid)
    and every id in 0..patches.count { patches.entry(id).is_sound(grid) }
}
