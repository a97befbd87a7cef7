// Any way at all to solve a puzzle, for proofs that a search misses none. None of this is built.
//
// Squares are numbered as in overlays.stet, and a side is 0 for the first silhouette or 1 for the
// second.
part proofs/answer

import ./cut { Cut, Piece, Puzzle, holds_together, layers }
import ./counting { is_distinct, no_more_than }
import ./moves { Motion, Orientation }
import ./shape { Place, Square, places }

// A piece, as it lies in the first silhouette, and what carries it to the second.
pub spec data Tile { places: List<Place>, motion: Motion }

// Every Cut gives one of these, but their numbers have no limit.
pub spec type Answer { pub readonly puzzle: Puzzle, pub readonly tiles: List<Tile> }
  claim solves(@puzzle, @tiles)

pub spec fn Answer.of(puzzle: Puzzle, tiles: [Tile]) -> Answer {
  require solves(puzzle, tiles)

  Answer { puzzle, tiles }
}

pub spec fn solves(puzzle: Puzzle, tiles: [Tile]) -> Bool {
  opaque

  (every tile in tiles { tile.is_allowed(puzzle) })
    and fill(puzzle, tiles, 0)
    and fill(puzzle, tiles, 1)
}

pub spec fn Tile.is_allowed(self, puzzle: Puzzle) -> Bool {
  @places.size >= puzzle.min_size
    and not (puzzle.is_one_sided and @motion.way.is_flipped)
    and @places.all_distinct(at => at)
    and is_joined(@places)
}

pub spec fn is_joined(piece: [Place]) -> Bool {
  opaque

  every i in 1..piece.size {
    any j in 0..i { piece[j].is_beside(piece[i]) }
  }
}

pub spec fn fill(puzzle: Puzzle, tiles: [Tile], side: Int) -> Bool {
  opaque

  every at: Place {
    tiles.count(tile => tile.covers(side, at)) == Int(silhouette(puzzle, side).has(at))
  }
}

pub spec fn Tile.covers(self, side: Int, at: Place) -> Bool {
  @places.has(if side == 0 { at } else { @motion.inverse().carry(at) })
}

pub spec fn silhouette(puzzle: Puzzle, side: Int) -> [Place] {
  places(if side == 0 { puzzle.first.squares } else { puzzle.second.squares })
}

pub spec fn place_of(puzzle: Puzzle, square: Int) -> Place {
  opaque

  (silhouette(puzzle, 0) + silhouette(puzzle, 1)).get(square) else Place { x: 0, y: 0 }
}

// No answer has fewer pieces than this.
pub spec fn takes_at_least(puzzle: Puzzle, piece_count: Int) -> Bool {
  every answer: Answer {
    if answer.puzzle == puzzle { answer.tiles.size >= piece_count }
  }
}

pub proof fn cuts_are_answers(puzzle: Puzzle, piece_count: Int) {
  require takes_at_least(puzzle, piece_count)
  claim puzzle.needs(piece_count)

  prove every cut: Cut {
    if cut.puzzle == puzzle { cut.pieces.size >= piece_count }
  } by {
    cut_solves(cut)
    answer = Answer { puzzle, tiles: cut.pieces.map(piece => tile_of(piece)) }
    prove answer.tiles.size >= piece_count
  }
}

pub spec fn Answer.area(self) -> Int { @puzzle.first.squares.size }
pub spec fn Answer.square_count(self) -> Int { @area() + @puzzle.second.squares.size }
pub spec fn Answer.side(self, square: Int) -> Int { Int(square >= @area()) }

pub spec fn Answer.way(self, piece: Int) -> Orientation {
  require 0 <= piece < @tiles.size
  claim not (@puzzle.is_one_sided and result.is_flipped)

  @tiles[piece].motion.way
}

// Returns the piece that has a square, or -1 if there's no such square.
pub spec fn Answer.owner(self, square: Int) -> Int {
  opaque

  claim if 0 <= square < @square_count() { 0 <= result < @tiles.size } else { result == -1 }

  if not 0 <= square < @square_count() { return -1 }
  (side, at) = (@side(square), place_of(@puzzle, square))
  prove silhouette(@puzzle, side).has(at) and fill(@puzzle, @tiles, side)
  @tiles.find_where(tile => tile.covers(side, at)) else -1
}

// Returns where a square's material lies in the other arrangement.
pub spec fn Answer.mate(self, square: Int) -> Int {
  opaque

  tile = @tiles.get(@owner(square)) else return -1
  at = place_of(@puzzle, square)
  if square < @area() {
    number_of(@puzzle, 1, tile.motion.carry(at))
  } else {
    number_of(@puzzle, 0, tile.motion.inverse().carry(at))
  }
}

pub proof fn squares_pair_up(answer: Answer, square: Int) {
  require 0 <= square < answer.square_count()

  spec mate = answer.mate(square)
  spec motion = answer.tiles[answer.owner(square)].motion
  claim answer.owner(mate) == answer.owner(square) and answer.side(mate) != answer.side(square)
  claim answer.mate(mate) == square
  claim motion.carry(place_of(answer.puzzle, min(square, mate)))
    == place_of(answer.puzzle, max(square, mate))

  mate_is_across(answer, square)
  numbers_are_unique(answer.puzzle, square, answer.mate(mate))
}

// A piece's squares in one silhouette.
pub spec fn Answer.squares(self, piece: Int, side: Int) -> [Int] {
  opaque

  claim is_distinct(result)
  claim every square in result { @owner(square) == piece >= 0 and @side(square) == side }
  claim every square: Int {
    if @owner(square) == piece >= 0 and @side(square) == side { result.has(square) }
  }

  range_list(0, @square_count()).filter(square => @owner(square) == piece and @side(square) == side)
}

pub spec fn Answer.size(self, piece: Int) -> Int { @squares(piece, 0).size }

pub proof fn piece_is_large_enough(answer: Answer, piece: Int) {
  require 0 <= piece < answer.tiles.size
  claim answer.size(piece) >= answer.puzzle.min_size
  claim answer.size(piece) >= answer.squares(piece, 1).size

  tile = answer.tiles[piece]
  prove tile.is_allowed(answer.puzzle)

  pigeonhole(tile.places, at => number_of(answer.puzzle, 0, at), answer.squares(piece, 0))
  prove every square in answer.squares(piece, 1) {
    answer.squares(piece, 0).has(answer.mate(square)) and answer.mate(answer.mate(square)) == square
  } by {
    squares_pair_up(answer, square)
  }

  pigeonhole(answer.squares(piece, 1), square => answer.mate(square), answer.squares(piece, 0))
}

pub proof fn mates_are_as_many(answer: Answer, squares: [Int], mates: [Int]) {
  require is_distinct(squares)
  require every square in squares { answer.owner(square) >= 0 and mates.has(answer.mate(square)) }
  claim squares.size <= mates.size

  prove every square in squares { answer.mate(answer.mate(square)) == square } by {
    squares_pair_up(answer, square)
  }

  pigeonhole(squares, square => answer.mate(square), mates)
}

// How many of these squares a piece has.
pub spec fn Answer.share(self, squares: [Int], piece: Int) -> Int {
  squares.count(square => @owner(square) == piece)
}

pub proof fn shares_add_up(answer: Answer, squares: [Int], pieces: [Int]) {
  require is_distinct(pieces)
  claim pieces.sum(piece => answer.share(squares, piece))
    == squares.count(square => pieces.has(answer.owner(square)))

  if pieces.last() is some(last) {
    rest = pieces[..pieces.size - 1]
    shares_add_up(answer, squares, rest)
  }
}

pub proof fn sizes_fit_the_area(answer: Answer, pieces: [Int]) {
  require is_distinct(pieces)
  claim pieces.sum(piece => answer.size(piece)) <= answer.area()

  first = range_list(0, answer.area())
  shares_add_up(answer, first, pieces)
  prove every piece in pieces { answer.size(piece) <= answer.share(first, piece) } by {
    prove every square in answer.squares(piece, 0) { first.get(square) == square }
    no_more_than(answer.squares(piece, 0), first.filter(square => answer.owner(square) == piece))
  }
}

// The pieces that aren't among these.
pub spec fn Answer.others(self, pieces: [Int]) -> [Int] {
  opaque

  require is_distinct(pieces), every piece in pieces { 0 <= piece < @tiles.size }
  claim is_distinct(result)
  claim every piece in result { 0 <= piece < @tiles.size and not pieces.has(piece) }
  claim every piece in 0..@tiles.size { pieces.has(piece) or result.has(piece) }
  claim result.size == @tiles.size - pieces.size by {
    among = range_list(0, @tiles.size).filter(piece => pieces.has(piece))
    prove every piece in pieces { range_list(0, @tiles.size).get(piece) == piece }
    no_more_than(among, pieces)
    no_more_than(pieces, among)
  }

  range_list(0, @tiles.size).filter(piece => not pieces.has(piece))
}

// Some pieces have at least these sizes, and the rest have at least `min_size`.
pub proof fn there_is_room(answer: Answer, pieces: [Int], sizes: [Int], min_size: Int) {
  require is_distinct(pieces), every piece in pieces { 0 <= piece < answer.tiles.size }
  require sizes.size == pieces.size, every at, piece in pieces { sizes[at] <= answer.size(piece) }
  require min_size <= answer.puzzle.min_size
  claim (answer.tiles.size - pieces.size) * min_size + sizes.sum() <= answer.area()

  others = answer.others(pieces)
  sizes_fit_the_area(answer, pieces + others)
  prove every piece in others { answer.size(piece) >= min_size } by {
    piece_is_large_enough(answer, piece)
  }

  prove others.size * min_size <= others.sum(piece => answer.size(piece))
}

// If some pieces have none of the gaps, each of the rest has all that the others are too small for.
pub proof fn gaps_are_shared(answer: Answer, pieces: [Int], gaps: [Int], piece: Int, most: Int) {
  require is_distinct(pieces), every placed in pieces { 0 <= placed < answer.tiles.size }
  require every gap in gaps { answer.owner(gap) >= 0 and not pieces.has(answer.owner(gap)) }
  require 0 <= piece < answer.tiles.size, not pieces.has(piece)
  require every other in 0..answer.tiles.size { answer.share(gaps, other) <= most }
  claim answer.share(gaps, piece) >= gaps.size - (answer.tiles.size - pieces.size - 1) * most

  others = answer.others(pieces + [piece])
  shares_add_up(answer, gaps, others + [piece])
  prove every gap in gaps { (others + [piece]).has(answer.owner(gap)) } by {
    prove answer.owner(gap) < answer.tiles.size
  }

  prove others.sum(other => answer.share(gaps, other)) <= others.size * most
}

pub proof fn share_is_at_most_both_sides(answer: Answer, squares: [Int], piece: Int) {
  require is_distinct(squares), 0 <= piece < answer.tiles.size
  claim answer.share(squares, piece) <= 2 * answer.size(piece)

  piece_is_large_enough(answer, piece)
  no_more_than(
    squares.filter(square => answer.owner(square) == piece),
    answer.squares(piece, 0) + answer.squares(piece, 1),
  )
}

pub proof fn one_piece_is_left(answer: Answer, pieces: [Int], piece: Int) {
  require is_distinct(pieces), every placed in pieces { 0 <= placed < answer.tiles.size }
  require 0 <= piece < answer.tiles.size, not pieces.has(piece)
  claim pieces.size < answer.tiles.size
  claim if pieces.size + 1 == answer.tiles.size {
    every other in 0..answer.tiles.size { other == piece or pieces.has(other) }
  }

  prove answer.others(pieces).has(piece)
}

// So no answer has more pieces than `most_pieces` says.
pub proof fn pieces_fit_the_area(answer: Answer) {
  claim answer.tiles.size * answer.puzzle.min_size <= answer.area()
  claim answer.tiles.size >= 1

  pieces = range_list(0, answer.tiles.size)
  sizes_fit_the_area(answer, pieces)
  prove answer.owner(0) >= 0
  prove every piece in pieces { answer.size(piece) >= answer.puzzle.min_size } by {
    piece_is_large_enough(answer, piece)
  }
}

// If some squares have one of a piece's in the first silhouette, and none of them is beside one of
// the piece's that's left out, they have them all.
pub proof fn piece_holds_together(answer: Answer, start: Int, reached: [Int]) {
  spec piece = answer.squares(answer.owner(start), 0)

  require 0 <= start < answer.area(), reached.has(start)
  require every from in piece {
    every to in piece {
      if reached.has(from) and are_neighbors(answer.puzzle, from, to) { reached.has(to) }
    }
  }

  claim every square in piece { reached.has(square) } by {
    tile = answer.tiles[answer.owner(start)]
    owner_covers(answer, start, answer.owner(start))
    like_the_first(
      answer,
      answer.owner(start),
      reached,
      tile.places.find(place_of(answer.puzzle, start)) else 0,
    )
    like_the_first(
      answer,
      answer.owner(start),
      reached,
      tile.places.find(place_of(answer.puzzle, square)) else 0,
    )
  }
}

pub spec fn are_neighbors(puzzle: Puzzle, a: Int, b: Int) -> Bool {
  opaque

  place_of(puzzle, a).is_beside(place_of(puzzle, b))
}
