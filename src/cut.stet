// What makes a cut valid. The search only proposes pieces: they can't become a Cut, and so can't be
// drawn, without passing the check here.
import ./moves { Move }
import ./shape { Shape, Square }

pub type MinSize = Int where it >= 1

pub data Puzzle { first: Shape, second: Shape, min_size: MinSize, is_one_sided: Bool }

// No cut can have more pieces than this, since each needs its minimum size.
pub fn Puzzle.most_pieces(self) -> Int { @first.area() / @min_size }

// The squares are where the piece lies in the first silhouette, and the move carries it to its
// place in the second. Each square shares an edge with an earlier one, which shows that the piece
// holds together.
pub data Piece { squares: List<Square>, move: Move }

pub type Cut { pub readonly puzzle: Puzzle, pub readonly pieces: List<Piece> }
  claim fills(@pieces.flat_map(piece => piece.squares), @puzzle.first.squares)
  claim fills(@pieces.flat_map(piece => piece.moved_squares()), @puzzle.second.squares)
  claim every piece in @pieces { holds_together(piece.squares) }
  claim every piece in @pieces { piece.squares.size >= @puzzle.min_size }
  claim every piece in @pieces {
    not (@puzzle.is_one_sided and piece.move.orientation.is_flipped)
  }

// Returns none if the pieces break a rule.
pub fn Cut.of(puzzle: Puzzle, pieces: List<Piece>) -> Cut? {
  is_valid = is_filled_by(puzzle.first, pieces.flat_map(piece => piece.squares))
    and is_filled_by(puzzle.second, pieces.flat_map(piece => piece.moved_squares()))
    and pieces.all(piece => is_joined(piece.squares))
    and pieces.all(piece => piece.squares.size >= puzzle.min_size)
    and not (puzzle.is_one_sided and pieces.any(piece => piece.move.orientation.is_flipped))
  if is_valid { Cut { puzzle, pieces } } else { none }
}

// Puts the squares in the order that a Piece needs. Any that can't be reached are left at the end.
pub fn Piece.new(take squares: List<Square>, move: Move) -> Piece {
  var joined = min(1, squares.size), at = 0
  while at < joined {
    for other in joined..squares.size {
      if is_beside(squares[at], squares[other]) {
        squares.swap(joined, other)
        joined += 1
      }
    }

    at += 1
  }

  Piece { squares, move }
}

pub fn Piece.moved_squares(self) -> List<Square> { @squares.map(square => @move.apply(square)) }

fn is_filled_by(shape: Shape, squares: [Square]) -> Bool {
  claim result == fills(squares, shape.squares)

  shape.squares.all(wanted => squares.count(square => square == wanted) == 1)
    and squares.all(square => shape.squares.has(square))
}

fn is_joined(squares: [Square]) -> Bool {
  claim result == holds_together(squares)

  for i in 1..squares.size {
    if not squares[..i].any(earlier => is_beside(earlier, squares[i])) { return false }
  }

  true
}

fn is_beside(a: Square, b: Square) -> Bool { (a.x - b.x).abs() + (a.y - b.y).abs() == 1 }

// There's no gap and no overlap, and nothing sticks out.
spec fn fills(squares: [Square], silhouette: [Square]) -> Bool {
  (every wanted in silhouette { squares.count(square => square == wanted) == 1 })
    and (every square in squares { silhouette.has(square) })
}

spec fn holds_together(squares: [Square]) -> Bool {
  every i in 1..squares.size {
    any earlier in squares[..i] { share_an_edge(earlier, squares[i]) }
  }
}

spec fn share_an_edge(a: Square, b: Square) -> Bool {
  (a.y == b.y and (a.x == b.x + 1 or b.x == a.x + 1))
    or (a.x == b.x and (a.y == b.y + 1 or b.y == a.y + 1))
}
