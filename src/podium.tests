import ./bitboard { Fixed }
import ./helpers { piece_of, puzzle_of }
import ./overlays
import ./sample_cuts { cut_of }

// Offers cuts of a bar of 8 into itself, and returns the sizes of the pieces in those that are
// kept.
fn kept(offers: [List<Int>], capacity: Int, min_size: Int = 1) -> List<List<Int>> {
  bars = overlays.overlays_of<Fixed<1>>(puzzle_of("########", "########", min_size))
  var podium = empty_podium<Fixed<1>>(capacity), budget = Budget.new(0)
  for sizes in offers {
    var start = 0
    pieces = sizes.map(size => {
      var piece = copy bars.nothing
      for square in start..start + size {
        piece.add(square)
        piece.add(8 + square)
      }

      start += size
      piece
    })

    podium.offer(bars.puzzle, pieces, edit budget)
  }

  podium.cuts(bars.puzzle).map(cut => cut.pieces.map(piece => piece.squares.size))
}

test "fewer pieces win, and then a larger smallest piece" {
  expect kept([[3, 3, 2], [1, 7], [4, 2, 2]], 3) == [[7, 1]]
  expect kept([[1, 7], [3, 5], [2, 6], [4, 4]], 3) == [[4, 4], [5, 3], [6, 2]]
}

test "the same pieces in another order aren't another cut" {
  expect kept([[3, 5], [5, 3]], 3) == [[5, 3]]
}

test "a cut with a piece that's too small takes no place" {
  expect kept([[3, 3, 2], [1, 7]], 3, min_size: 2) == [[3, 3, 2]]
}

// Ranks cuts of a bar of 8 into itself, and returns the sizes of their pieces.
fn ranked_sizes(offers: [List<Int>]) -> List<List<Int>> {
  cuts = offers.map(sizes => {
    pieces = List.filled_by(sizes.size, at => {
      piece_of(List.filled_by(sizes[at], x => (sizes[..at].sum() + x, 0)))
    })

    cut_of(puzzle_of("########", "########"), pieces)
  })

  ranked(cuts).map(cut => cut.pieces.map(piece => piece.squares.size))
}

test "finished cuts are ranked by the same rules, and ties keep their order" {
  expect ranked_sizes([]) == []
  expect ranked_sizes([[3, 3, 2], [7, 1], [4, 2, 2]]) == [[7, 1]]
  expect ranked_sizes([[7, 1], [5, 3], [6, 2], [3, 5], [4, 4]]) == [[4, 4], [5, 3], [6, 2], [7, 1]]
  expect ranked_sizes([[6, 1, 1], [4, 2, 2], [4, 3, 1], [3, 3, 2]])
    == [[4, 2, 2], [3, 3, 2], [6, 1, 1], [4, 3, 1]]
}

test "a piece and its mirror image differ only if the material is one-sided" {
  (s, z) = (shape.Shape.parse(".##\n##").squares, shape.Shape.parse("##\n.##").squares)
  expect kind_of(s, false) == kind_of(z, false) and kind_of(s, true) != kind_of(z, true)
}
