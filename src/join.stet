// Two pieces that touch, and make the same shape together in both silhouettes, could be one.
import ./cut { Cut, Piece, is_beside }
import ./moves { Motion }
import ./shape { places }

// Joins such pairs until there's none. A joined piece may make a new pair.
pub fn join_pairs(cut: Cut) -> Cut {
  claim result.puzzle == cut.puzzle and not has_needless_pair(result)

  var pieces = copy cut.pieces
  while find_pair(pieces, cut.puzzle.is_one_sided) is some((i, j, both)) {
    pieces[i] = both
    pieces.remove(j)
    pieces.sort_by(piece => -piece.squares.size)
  }

  Cut.of(cut.puzzle, pieces) else panic("joining two pieces broke a rule")
}

// Returns where the two are in the list, and the piece that they make. The smallest pieces come
// last, and are tried first, since a cut is better without them.
fn find_pair(pieces: [Piece], is_one_sided: Bool) -> (Int, Int, Piece)? {
  claim if result is none {
    every j in 0..pieces.size {
      every i in 0..j { not could_be_one(pieces[i], pieces[j], is_one_sided) }
    }
  }

  for j in reverse 0..pieces.size {
    for i in 0..j {
      if as_one(pieces[i], pieces[j], is_one_sided) is some(both) { return (i, j, both) }
    }
  }

  none
}

fn as_one(a: Piece, b: Piece, is_one_sided: Bool) -> Piece? {
  claim if could_be_one(a, b, is_one_sided) { result is not none }

  if not a.squares.any(one => b.squares.any(other => is_beside(one, other))) { return none }
  squares = a.squares + b.squares
  move = try moves.simplest_move(squares, a.moved_squares() + b.moved_squares())
  if is_one_sided and move.orientation.is_flipped { return none }
  Piece.new(squares, move)
}

pub spec fn has_needless_pair(cut: Cut) -> Bool {
  any j in 0..cut.pieces.size {
    any i in 0..j {
      could_be_one(cut.pieces[i], cut.pieces[j], cut.puzzle.is_one_sided)
    }
  }
}

// The motion needn't be either piece's own, and may even swap their places.
spec fn could_be_one(a: Piece, b: Piece, is_one_sided: Bool) -> Bool {
  (any one in a.squares {
    any other in b.squares { one.place().is_beside(other.place()) }
  })
    and any motion: Motion {
      motion.lays(places(a.squares + b.squares), a.moved_places() + b.moved_places())
        and not (is_one_sided and motion.way.is_flipped)
    }
}
