// Short ways for tests to write puzzles and pieces. In a drawing, a slash ends each row.
import random
import ./bitboard { Bitboard }
import ./cut { MinSize, Piece, Puzzle }
import ./moves { Move, Orientation, QuarterTurns }
import ./overlays { Overlays }
import ./shape { Shape, Square }

pub fn shape_of(drawing: Str) -> Shape { Shape.parse(drawing.replace("/", "\n")) }

pub fn puzzle_of(
  first: Str,
  second: Str,
  min_size: MinSize = 1,
  is_one_sided: Bool = false,
) -> Puzzle {
  Puzzle { first: shape_of(first), second: shape_of(second), min_size, is_one_sided }
}

pub fn piece_of(
  squares: [(Int, Int)],
  right: Int = 0,
  down: Int = 0,
  turns: QuarterTurns = 0,
  is_flipped: Bool = false,
) -> Piece {
  Piece.new(squares.map(((x, y)) => Square { x, y }), Move {
    orientation: Orientation { is_flipped, turns },
    right,
    down,
  })
}

// Two random silhouettes of the same area. Each grows a square at a time, now and then across a
// corner, so that some are in several parts.
pub fn random_puzzle(seed: Int, area: Int, min_size: MinSize, is_one_sided: Bool) -> Puzzle {
  var rng = random.new(seed)
  first = random_shape(edit rng, area)
  Puzzle { first, second: random_shape(edit rng, area), min_size, is_one_sided }
}

fn random_shape(edit rng: random.Rng, area: Int) -> Shape {
  var squares: List<Square> = [Square { x: 0, y: 0 }]
  while squares.size < area {
    from = squares[rng.below(squares.size)]
    (x, y) = (rng.below(3) - 1, rng.below(3) - 1)
    if x == 0 or y == 0 or rng.below(8) == 0 {
      squares.push_unique(Square { x: from.x + x, y: from.y + y })
    }
  }

  Shape.of(squares)
}

// Finds the patch that carries square a to square b without turning it.
pub fn patch_joining<B: Bitboard>(overlays: Overlays<B>, a: Int, b: Int) -> Int {
  overlays.patches.find_where(patch => {
    patch.orientation == Orientation { is_flipped: false, turns: 0 }
      and patch.squares.has(a)
      and overlays.partner(patch, a) == b
  }) else panic("every pair of squares meets")
}

// Two boxes with random squares knocked out. They overlap a lot, so pieces compete for squares.
pub fn dense_puzzle(seed: Int, area: Int, min_size: MinSize, is_one_sided: Bool) -> Puzzle {
  var rng = random.new(seed)
  first = dense_shape(edit rng, area)
  Puzzle { first, second: dense_shape(edit rng, area), min_size, is_one_sided }
}

fn dense_shape(edit rng: random.Rng, area: Int) -> Shape {
  width = area.isqrt() + rng.below(3)
  box = List.filled_by(area + rng.below(4), i => Square { x: i % width, y: i / width })
  Shape.of(rng.sample(box, area))
}

// One compact silhouette and one long one, in either order, whose longer sides add up to all or
// most of what the fast search has room for. The long one is a strip that's broken in three.
pub fn long_puzzle(seed: Int, area: Int, min_size: MinSize, is_one_sided: Bool) -> Puzzle {
  var rng = random.new(seed)
  compact = dense_shape(edit rng, area)
  length = 90 - max(compact.width, compact.height) - if rng.chance(0.6) { 0 } else { rng.below(20) }
  width = area.ceil_div(length) + rng.below(4)
  rows = area.ceil_div(width)
  first_gap = rng.below(length - rows + 1)
  offsets = [0, first_gap, length - rows]
  is_upright = rng.chance(0.75)
  long = Shape.of(List.filled_by(area, i => {
    (across, along) = (i % width, i / width + offsets[i / width * 3 / rows])
    if is_upright { Square { x: across, y: along } } else { Square { x: along, y: across } }
  }))

  (first, second) = if rng.chance(0.5) { (long, compact) } else { (compact, long) }
  Puzzle { first, second, min_size, is_one_sided }
}
