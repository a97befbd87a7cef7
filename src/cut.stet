// What makes a cut valid. The search only proposes pieces: they can't become a Cut, and so can't be
// drawn, without passing the check here.
import ./moves { Move }
import ./shape { Place, Shape, Square, places }

pub type MinSize = Int where it >= 1

pub data Puzzle { first: Shape, second: Shape, min_size: MinSize, is_one_sided: Bool }

// No cut can have more pieces than this, since each needs its minimum size.
pub fn Puzzle.most_pieces(self) -> Int { @first.area() / @min_size }

// No cut of this puzzle has fewer pieces.
pub spec fn Puzzle.needs(self, piece_count: Int) -> Bool {
  every cut: Cut {
    if cut.puzzle == self { cut.pieces.size >= piece_count }
  }
}

// The squares are where the piece lies in the first silhouette, and the move carries it to its
// place in the second. Each square shares an edge with an earlier one, which shows that the piece
// holds together.
pub data Piece { squares: List<Square>, move: Move }

pub type Cut { pub readonly puzzle: Puzzle, pub readonly pieces: List<Piece> }
  claim fills(@pieces.flat_map(piece => piece.squares), @puzzle.first.squares)
  claim fills(@pieces.flat_map(piece => piece.moved_squares()), @puzzle.second.squares)
  claim tile(@pieces.map(piece => places(piece.squares)), @puzzle.first)
  claim tile(@pieces.map(piece => piece.moved_places()), @puzzle.second)
  claim every piece in @pieces { holds_together(piece.squares) }
  claim every piece in @pieces { piece.squares.size >= @puzzle.min_size }
  claim every piece in @pieces {
    not (@puzzle.is_one_sided and piece.move.orientation.is_flipped)
  }

// Returns none if the pieces break a rule.
pub fn Cut.of(puzzle: Puzzle, pieces: List<Piece>) -> Cut? {
  is_valid = is_filled_by(puzzle.first, pieces.flat_map(piece => piece.squares))
    and is_filled_by(puzzle.second, pieces.flat_map(piece => piece.moved_squares()))
    and pieces.all(piece => is_joined(piece.squares))
    and pieces.all(piece => piece.squares.size >= puzzle.min_size)
    and not (puzzle.is_one_sided and pieces.any(piece => piece.move.orientation.is_flipped))
  if not is_valid { return none }
  proof filling_tiles(puzzle, pieces)
  Cut { puzzle, pieces }
}

// Puts the squares in the order that a Piece needs. Any that can't be reached are left at the end.
pub fn Piece.new(take squares: List<Square>, move: Move) -> Piece {
  var joined = min(1, squares.size), at = 0
  while at < joined {
    for other in joined..squares.size {
      if is_beside(squares[at], squares[other]) {
        squares.swap(joined, other)
        joined += 1
      }
    }

    at += 1
  }

  Piece { squares, move }
}

pub fn Piece.moved_squares(self) -> List<Square> {
  claim places(result) == @moved_places()

  @squares.map(square => @move.apply(square))
}

pub spec fn Piece.moved_places(self) -> [Place] {
  @squares.map(square => @move.carry(square.place()))
}

fn is_filled_by(shape: Shape, squares: [Square]) -> Bool {
  claim result == fills(squares, shape.squares)

  shape.squares.all(wanted => squares.count(square => square == wanted) == 1)
    and squares.all(square => shape.squares.has(square))
}

fn is_joined(squares: [Square]) -> Bool {
  claim result == holds_together(squares)

  for i in 1..squares.size {
    if not squares[..i].any(earlier => is_beside(earlier, squares[i])) { return false }
  }

  true
}

pub fn is_beside(a: Square, b: Square) -> Bool { (a.x - b.x).abs() + (a.y - b.y).abs() == 1 }

// There's no gap and no overlap, and nothing sticks out.
spec fn fills(squares: [Square], silhouette: [Square]) -> Bool {
  (every wanted in silhouette { squares.count(square => square == wanted) == 1 })
    and (every square in squares { silhouette.has(square) })
}

// The same, place by place: each place of the silhouette is covered once, and no other at all.
pub spec fn tile(pieces: [List<Place>], silhouette: Shape) -> Bool {
  every at: Place {
    layers(pieces, at) == Int(places(silhouette.squares).has(at))
  }
}

pub spec fn layers(pieces: [List<Place>], at: Place) -> Int {
  pieces.sum(piece => piece.count_of(at))
}

pub spec fn holds_together(squares: [Square]) -> Bool {
  every i in 1..squares.size {
    any earlier in squares[..i] { share_an_edge(earlier, squares[i]) }
  }
}

spec fn share_an_edge(a: Square, b: Square) -> Bool {
  (a.y == b.y and (a.x == b.x + 1 or b.x == a.x + 1))
    or (a.x == b.x and (a.y == b.y + 1 or b.y == a.y + 1))
}

proof fn filling_tiles(puzzle: Puzzle, pieces: [Piece]) {
  require every piece in pieces { piece.moved_squares() returns _ }

  spec before = pieces.flat_map(piece => piece.squares)
  spec after = pieces.flat_map(piece => piece.moved_squares())

  require fills(before, puzzle.first.squares), fills(after, puzzle.second.squares)

  claim every at: Place {
    layers(pieces.map(piece => places(piece.squares)), at)
        == Int(places(puzzle.first.squares).has(at))
      and layers(pieces.map(piece => piece.moved_places()), at)
        == Int(places(puzzle.second.squares).has(at))
  } by {
    layers_count_squares(pieces, at)
    fills_once(before, puzzle.first.squares, at)
  }
}

proof fn fills_once(squares: [Square], silhouette: [Square], at: Place) {
  require fills(squares, silhouette)
  claim places(squares).count_of(at) == Int(places(silhouette).has(at))

  if silhouette.first_where(square => square.place() == at) is some(wanted) {
    prove places(squares).count_of(at) == squares.count(square => square == wanted)
  }
}

proof fn layers_count_squares(pieces: [Piece], at: Place) {
  require every piece in pieces { piece.moved_squares() returns _ }
  claim layers(pieces.map(piece => places(piece.squares)), at)
    == places(pieces.flat_map(piece => piece.squares)).count_of(at)
  claim layers(pieces.map(piece => piece.moved_places()), at)
    == places(pieces.flat_map(piece => piece.moved_squares())).count_of(at)

  if pieces.size > 0 { layers_count_squares(pieces[..pieces.size - 1], at) }
}
