// Cuts for tests to use. In a drawing, a slash ends each row.
import random
import ./cut { Cut, MinSize, Piece, Puzzle, is_beside }
import ./helpers { piece_of, puzzle_of }
import ./shape { Shape, Square }

pub fn cut_of(puzzle: Puzzle, pieces: List<Piece>) -> Cut {
  Cut.of(puzzle, pieces) else panic("the cut is valid")
}

// A bar of four makes a block, with its right half under its left.
pub fn left_half() -> Piece { piece_of([(0, 0), (1, 0)]) }
pub fn right_half() -> Piece { piece_of([(2, 0), (3, 0)], -2, 1) }

pub fn halved_bar(min_size: MinSize = 1) -> Cut {
  cut_of(puzzle_of("####", "##/##", min_size), [left_half(), right_half()])
}

// Cuts a silhouette into itself. A period is a gap, and each patch of one letter is a piece.
pub fn lettered_cut(drawing: Str) -> Cut {
  var letters = Map<(Int, Int), u8>()
  for y, row in drawing.split('/').list() {
    for x, letter in row.bytes {
      if letter != '.' { letters[(x, y)] = letter }
    }
  }

  shape = Shape.of(letters.keys().map(((x, y)) => Square { x, y }))
  var pieces = List<List<(Int, Int)>>()
  while letters.keys().first() is some(start) {
    letter = letters.get(start) else panic("it's a key")
    var piece = List<(Int, Int)>(), waiting: List<(Int, Int)> = [start]
    while waiting.pop() is some((x, y)) {
      if letters.get((x, y)) == letter {
        _ = letters.swap_remove((x, y))
        piece.push((x, y))
        waiting.extend([(x - 1, y), (x + 1, y), (x, y - 1), (x, y + 1)])
      }
    }

    pieces.push(piece)
  }

  in_place(shape, pieces)
}

// Random squares from a box of 5 by 5, so that there are holes and corners that touch.
pub fn ragged_shape(edit rng: random.Rng, area: Int) -> Shape {
  Shape.of(rng.sample(List.filled_by(25, i => Square { x: i % 5, y: i / 5 }), area))
}

pub fn ragged_cut(edit rng: random.Rng, area: Int) -> Cut {
  shape = ragged_shape(edit rng, area)
  var pieces = List<List<Square>>()
  for square in shape.squares {
    beside = pieces.find_where(piece => piece.any(other => is_beside(square, other)))
    if beside is some(at) and rng.chance(0.7) {
      pieces[at].push(square)
    } else {
      pieces.push([square])
    }
  }

  in_place(shape, pieces.map(piece => piece.map(square => (square.x, square.y))))
}

// Each ring round the middle is a piece or a gap. That puts pieces in pieces, holes in those and
// islands in the holes. A few stray squares then join or break the rings.
pub fn ringed_cut(edit rng: random.Rng) -> Cut {
  paints: List<Text> = ["A", "B", "."]
  rings = List.filled_by(5, ring => if ring == 4 { "A" } else { paints[rng.below(3)] })
  var rows = List.filled_by(9, y => {
    List.filled_by(9, x => rings[max((x - 4).abs(), (y - 4).abs())])
  })

  for _ in 0..rng.below(12) { rows[rng.below(9)][rng.below(9)] = paints[rng.below(3)] }
  lettered_cut(rows.map(row => row.join("")).join("/"))
}

// The cut has a piece for each list of squares, and none of them moves.
fn in_place(shape: Shape, pieces: [List<(Int, Int)>]) -> Cut {
  puzzle = Puzzle { first: shape, second: shape, min_size: 1, is_one_sided: false }
  cut_of(puzzle, pieces.map(squares => piece_of(squares)))
}
