part of answer

spec fn tile_of(piece: Piece) -> Tile {
  Tile { places: places(piece.squares), motion: piece.move.motion() }
}

proof fn cut_solves(cut: Cut) {
  spec tiles = cut.pieces.map(piece => tile_of(piece))
  claim solves(cut.puzzle, tiles)

  prove every at: Place {
    tiles.count(tile => tile.covers(0, at)) == Int(silhouette(cut.puzzle, 0).has(at))
      and tiles.count(tile => tile.covers(1, at)) == Int(silhouette(cut.puzzle, 1).has(at))
      and every tile in tiles { tile.places.count_of(at) <= 1 }
  } by {
    single_layers_count_tiles(cut.pieces, at)
  }

  prove every i, tile in tiles { tile.is_allowed(cut.puzzle) } by {
    single_places_differ(tile.places)
    places_stay_joined(cut.pieces[i].squares)
  }
}

proof fn places_stay_joined(squares: [Square]) {
  require holds_together(squares)
  claim is_joined(places(squares))
}

proof fn single_places_differ(piece: [Place]) {
  require every at in piece { piece.count_of(at) <= 1 }
  claim piece.all_distinct(at => at)
}

proof fn single_layers_count_tiles(pieces: [Piece], at: Place) {
  spec tiles = pieces.map(piece => tile_of(piece))
  spec in_first = layers(pieces.map(piece => places(piece.squares)), at)
  spec in_second = layers(pieces.map(piece => piece.moved_places()), at)

  require in_first <= 1, in_second <= 1

  claim tiles.count(tile => tile.covers(0, at)) == in_first
  claim tiles.count(tile => tile.covers(1, at)) == in_second
  claim every tile in tiles { tile.places.count_of(at) <= 1 }

  if pieces.last() is some(last) {
    single_layers_count_tiles(pieces[..pieces.size - 1], at)
    prove tile_of(last).covers(1, at) == last.moved_places().has(at)
  }
}

spec fn number_of(puzzle: Puzzle, side: Int, at: Place) -> Int {
  opaque

  require 0 <= side <= 1

  spec start = if side == 0 { 0 } else { puzzle.first.squares.size }
  claim if silhouette(puzzle, side).has(at) {
    start <= result < start + silhouette(puzzle, side).size and place_of(puzzle, result) == at
  }

  side * puzzle.first.squares.size + (silhouette(puzzle, side).find(at) else 0)
}

pub proof fn numbers_are_unique(puzzle: Puzzle, a: Int, b: Int) {
  spec area = puzzle.first.squares.size

  require 0 <= min(a, b), max(a, b) < area + puzzle.second.squares.size, (a < area) == (b < area)

  claim if place_of(puzzle, a) == place_of(puzzle, b) { a == b }
}

pub proof fn owner_covers(answer: Answer, square: Int, piece: Int) {
  require 0 <= square < answer.square_count(), 0 <= piece < answer.tiles.size

  spec side = answer.side(square)
  spec at = place_of(answer.puzzle, square)
  claim (answer.owner(square) == piece) == answer.tiles[piece].covers(side, at)
  claim number_of(answer.puzzle, side, at) == square

  prove answer.tiles.count(tile => tile.covers(side, at)) == 1
}

proof fn covered_place_is_owned(answer: Answer, piece: Int, side: Int, at: Place) {
  require 0 <= piece < answer.tiles.size, 0 <= side <= 1, answer.tiles[piece].covers(side, at)

  spec square = number_of(answer.puzzle, side, at)
  claim answer.owner(square) == piece and answer.side(square) == side
  claim place_of(answer.puzzle, square) == at

  prove fill(answer.puzzle, answer.tiles, side)
}

proof fn mate_is_across(answer: Answer, square: Int) {
  require 0 <= square < answer.square_count()

  spec mate = answer.mate(square)
  spec motion = answer.tiles[answer.owner(square)].motion
  spec across = if square < answer.area() { motion } else { motion.inverse() }
  spec landing = across.carry(place_of(answer.puzzle, square))
  claim answer.owner(mate) == answer.owner(square) and answer.side(mate) != answer.side(square)
  claim place_of(answer.puzzle, mate) == landing

  covered_place_is_owned(answer, answer.owner(square), 1 - answer.side(square), landing)
}

// Each of a tile's places is beside an earlier one, so it's reached just if the first is.
proof fn like_the_first(answer: Answer, piece: Int, reached: [Int], index: Int) {
  require 0 <= piece < answer.tiles.size, 0 <= index < answer.tiles[piece].places.size
  require every from in answer.squares(piece, 0) {
    every to in answer.squares(piece, 0) {
      if reached.has(from) and are_neighbors(answer.puzzle, from, to) { reached.has(to) }
    }
  }

  decreases index

  spec tile = answer.tiles[piece]
  spec square = number_of(answer.puzzle, 0, tile.places[index])
  claim reached.has(square) == reached.has(number_of(answer.puzzle, 0, tile.places[0]))

  if index == 0 { return }
  prove is_joined(tile.places)
  earlier = tile.places.find_where(at => at.is_beside(tile.places[index])) else 0
  like_the_first(answer, piece, reached, earlier)
  covered_place_is_owned(answer, piece, 0, tile.places[earlier])
  covered_place_is_owned(answer, piece, 0, tile.places[index])
  other = number_of(answer.puzzle, 0, tile.places[earlier])
  prove are_neighbors(answer.puzzle, square, other) and are_neighbors(answer.puzzle, other, square)
}
