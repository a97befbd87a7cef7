// Short ways for tests to write puzzles and pieces. In a drawing, a slash ends each row.
import ./cut { MinSize, Piece, Puzzle }
import ./moves { Move, Orientation, QuarterTurns }
import ./shape { Shape, Square }

pub fn puzzle_of(
  first: Str,
  second: Str,
  min_size: MinSize = 1,
  is_one_sided: Bool = false,
) -> Puzzle {
  Puzzle {
    first: Shape.parse(first.replace("/", "\n")),
    second: Shape.parse(second.replace("/", "\n")),
    min_size,
    is_one_sided,
  }
}

pub fn piece_of(
  squares: [(Int, Int)],
  right: Int = 0,
  down: Int = 0,
  turns: QuarterTurns = 0,
  is_flipped: Bool = false,
) -> Piece {
  Piece.new(squares.map(((x, y)) => Square { x, y }), Move {
    orientation: Orientation { is_flipped, turns },
    right,
    down,
  })
}
