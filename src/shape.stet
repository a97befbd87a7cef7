// Silhouettes on a square grid, and how they're read.

// x grows to the right, and y grows downward.
pub data Square { x: Int, y: Int }

// The squares are in reading order, and touch the top and left sides of a box of width by height.
// They needn't be connected, and may surround holes.
pub type Shape {
  pub readonly squares: List<Square>,
  pub readonly width: Int,
  pub readonly height: Int,
}

pub type ParseError = no_squares | unknown_symbol(line: Int, column: Int)

pub fn ParseError.message(self) -> Text {
  match self {
    :no_squares => "there are no squares: draw each one as #"
    :unknown_symbol(line, column) =>
      "line {line}, column {column}: draw a square as #, and a gap as a period or a space"
  }
}

// Slides the squares into the corner, so that shapes which differ only by a shift are equal.
pub fn Shape.of(squares: [Square]) -> Shape {
  require squares.size > 0

  var left = squares[0].x, right = left, top = squares[0].y, bottom = top
  for square in squares {
    (left, right) = (min(left, square.x), max(right, square.x))
    (top, bottom) = (min(top, square.y), max(bottom, square.y))
  }

  slid = squares.map(square => Square { x: square.x - left, y: square.y - top })
  Shape {
    squares: slid.sorted_by(square => (square.y, square.x)),
    width: right - left + 1,
    height: bottom - top + 1,
  }
}

// Reads a drawing in which # is a square, and a period or a space is a gap.
pub fn Shape.parse(drawing: Str) -> Shape {
  var squares = List<Square>()
  for y, line in drawing.trim_prefix("\u{feff}").lines() {
    for x, symbol in line.bytes {
      match symbol {
        '#' => squares.push(Square { x, y })
        '.' | ' ' => {}
        else => fail ParseError.unknown_symbol(y + 1, x + 1)
      }
    }
  }

  if squares.is_empty() { fail ParseError.no_squares }
  Shape.of(squares)
}

pub fn Shape.area(self) -> Int { @squares.size }
