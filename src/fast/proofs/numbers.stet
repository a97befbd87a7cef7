// An answer, with its squares numbered as on the fast boards.
part of grid

pub spec fn Grid.is_sound<n>(self) -> Bool {
  opaque

  @has_rings() and @finds_partners() and @has_numbers() and @has_singles() and @has_runs()
}

pub spec fn Grid.is_for<n>(self, answer: Answer) -> Bool {
  @is_sound() and answer.puzzle == @puzzle
}

spec fn Grid.has_singles<n>(self) -> Bool {
  every square, single in @singles {
    every other: Int {
      single.holds(other) == (other == square and @all.holds(square))
    }
  }
}

spec fn Grid.has_numbers<n>(self) -> Bool {
  opaque

  require @has_room()

  (every number in 0..2 * @area {
    @all.holds(@from_plain(number)) and @to_plain(@from_plain(number)) == number
  })
    and every square: Int {
      if @all.holds(square) {
        0 <= @to_plain(square) < 2 * @area and @from_plain(@to_plain(square)) == square
      }
    }
}

pub spec fn Grid.to_plain<n>(self, square: Int) -> Int {
  opaque

  if square < 64 * n {
    index_for(square, @per_word)
  } else {
    @area + index_for(square - 64 * n, @per_word)
  }
}

spec fn Grid.from_plain<n>(self, number: Int) -> Int {
  opaque

  claim 0 <= result <= 128 * n
  claim if @has_room() and 0 <= number < 2 * @area { (result >= 64 * n) == (number >= @area) }

  if not (@has_room() and 0 <= number < 2 * @area) { return 128 * n }
  if number < @area { @spot(0, number) } else { @spot(1, number - @area) }
}

proof fn spots_are_the_squares<n>(grid: Grid<n>) {
  require grid.has_room()
  require every square: Int {
    grid.all.holds(square)
      == ((any index in 0..grid.area { square == grid.spot(0, index) })
        or any index in 0..grid.area { square == grid.spot(1, index) })
  }

  claim grid.has_numbers()
}

// Returns the piece that has a square, or -1 if there's no such square.
pub spec fn Grid.owner<n>(self, answer: Answer, square: Int) -> Int {
  opaque

  claim -1 <= result < answer.tiles.size
  claim if @is_for(answer) { (result >= 0) == @all.holds(square) }

  if @all.holds(square) { answer.owner(@to_plain(square)) } else { -1 }
}

pub spec fn Grid.mate<n>(self, answer: Answer, square: Int) -> Int {
  opaque

  claim 0 <= result <= 128 * n

  @from_plain(answer.mate(@to_plain(square)))
}

pub proof fn square_has_a_number<n>(grid: Grid<n>, answer: Answer, square: Int) {
  require grid.is_for(answer), grid.all.holds(square)

  spec number = grid.to_plain(square)
  claim 0 <= number < answer.square_count() and grid.from_plain(number) == square
  claim answer.owner(number) == grid.owner(answer, square)
    and answer.side(number) == Int(square >= 64 * n)
}

proof fn number_has_a_square<n>(grid: Grid<n>, answer: Answer, number: Int) {
  require grid.is_for(answer), 0 <= number < answer.square_count()

  spec square = grid.from_plain(number)
  claim grid.all.holds(square) and grid.to_plain(square) == number
  claim answer.owner(number) == grid.owner(answer, square)
    and answer.side(number) == Int(square >= 64 * n)
}

pub proof fn spots_pair_up<n>(grid: Grid<n>, answer: Answer, square: Int) {
  require grid.is_for(answer), grid.all.holds(square)

  spec mate = grid.mate(answer, square)
  claim grid.owner(answer, mate) == grid.owner(answer, square)
    and (mate < 64 * n) != (square < 64 * n)
  claim grid.mate(answer, mate) == square
    and grid.to_plain(mate) == answer.mate(grid.to_plain(square))

  square_has_a_number(grid, answer, square)
  squares_pair_up(answer, grid.to_plain(square))
  number_has_a_square(grid, answer, answer.mate(grid.to_plain(square)))
}

pub proof fn mates_are_as_many<n>(grid: Grid<n>, answer: Answer, squares: [Int], mates: [Int]) {
  require grid.is_for(answer), is_distinct(squares)
  require every square in squares {
    grid.all.holds(square) and mates.has(grid.mate(answer, square))
  }

  claim squares.size <= mates.size

  prove every square in squares { grid.mate(answer, grid.mate(answer, square)) == square } by {
    spots_pair_up(grid, answer, square)
  }

  pigeonhole(squares, square => grid.mate(answer, square), mates)
}

// One of a piece's squares in the first silhouette.
pub spec fn Grid.square_of<n>(self, answer: Answer, piece: Int) -> Int {
  opaque

  claim if @is_for(answer) and 0 <= piece < answer.tiles.size {
    0 <= result < 64 * n and @owner(answer, result) == piece
  } by {
    piece_is_large_enough(answer, piece)
    number_has_a_square(self, answer, answer.squares(piece, 0)[0])
  }

  @from_plain(answer.squares(piece, 0).first() else 0)
}

pub spec fn Grid.numbers<n>(self, squares: [Int]) -> [Int] {
  squares.map(square => @to_plain(square))
}

pub proof fn squares_have_numbers<n>(grid: Grid<n>, answer: Answer, squares: [Int]) {
  require grid.is_for(answer),
    is_distinct(squares),
    every square in squares { grid.all.holds(square) }
  claim every at, number in grid.numbers(squares) {
    grid.from_plain(number) == squares[at]
      and answer.owner(number) == grid.owner(answer, squares[at])
      and answer.side(number) == Int(squares[at] >= 64 * n)
  }

  claim is_distinct(grid.numbers(squares))
}

// The half has all of a piece's squares in the first silhouette.
pub spec fn Grid.has_piece<n>(self, half: Half<n>, answer: Answer, piece: Int) -> Bool {
  every square in 0..64 * n {
    if @owner(answer, square) == piece { half.holds(square) }
  }
}

pub proof fn half_has_piece<n>(grid: Grid<n>, answer: Answer, half: Half<n>, piece: Int) {
  require grid.is_for(answer), 0 <= piece < answer.tiles.size, grid.has_piece(half, answer, piece)
  claim half.members().size >= answer.size(piece) >= answer.puzzle.min_size

  piece_is_large_enough(answer, piece)
  prove every number in answer.squares(piece, 0) { grid.numbers(half.members()).has(number) } by {
    number_has_a_square(grid, answer, number)
  }

  no_more_than(answer.squares(piece, 0), grid.numbers(half.members()))
}

pub proof fn piece_has_half<n>(
  grid: Grid<n>,
  answer: Answer,
  half: Half<n>,
  side: Side,
  piece: Int,
) {
  require grid.is_for(answer), 0 <= piece < answer.tiles.size
  require every square: Int {
    if half.holds(square) { grid.owner(answer, 64 * n * side + square) == piece }
  }

  claim half.members().size <= answer.size(piece)

  squares = half.members().map(square => 64 * n * side + square)
  piece_is_large_enough(answer, piece)
  squares_have_numbers(grid, answer, squares)
  no_more_than(grid.numbers(squares), answer.squares(piece, side))
}
