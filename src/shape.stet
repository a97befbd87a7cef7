// Silhouettes on a square grid, and how they're read.

// x grows to the right, and y grows downward.
pub data Square { x: Int, y: Int }

// The same for claims, where a coordinate has no limit.
pub spec data Place { x: Int, y: Int }

pub spec fn Square.place(self) -> Place { Place { x: @x, y: @y } }

pub spec fn Place.is_beside(self, other: Place) -> Bool {
  (@x - other.x).abs() + (@y - other.y).abs() == 1
}

pub spec fn places(squares: [Square]) -> [Place] { squares.map(square => square.place()) }

// The squares are in reading order, and touch the top and left sides of a box of width by height.
// They needn't be connected, and may surround holes.
pub type Shape {
  pub readonly squares: List<Square>,
  pub readonly width: Int,
  pub readonly height: Int,
}
  claim @squares.size > 0 and @squares.all_distinct(square => square)
  claim every j in 0..@squares.size {
    every i in 0..j { @squares[i].is_before(@squares[j]) }
  }
  claim every square in @squares { 0 <= square.x < @width and 0 <= square.y < @height }

// The search's memory grows quickly with the squares, and with the box around them.
const max_squares = 1000
const max_side = 1000

pub type ParseError = no_squares | too_large | unknown_symbol(line: Int, column: Int)

pub fn ParseError.message(self) -> Text {
  match self {
    :no_squares => "there are no squares: draw each one as #"
    :too_large => "too large: at most {max_squares.with_commas()} squares, and {max_side.with_commas()} across or down"
    :unknown_symbol(line, column) =>
      "line {line}, column {column}: draw a square as #, and a gap as a period or a space"
  }
}

// Slides the squares into the corner, so that shapes which differ only by a shift are equal.
pub fn Shape.of(squares: [Square]) -> Shape {
  require squares.size > 0
  claim any margin: Square { is_slid(squares, margin, result.squares) }
  claim result.squares.size == squares.size and is_box_of(squares, result.width, result.height)

  var left = squares[0].x, right = left, top = squares[0].y, bottom = top
  for at, square in squares {
    invariant every seen in squares[..at] { left <= seen.x <= right and top <= seen.y <= bottom }
    invariant squares.any(one => one.x == left) and squares.any(one => one.x == right)
    invariant squares.any(one => one.y == top) and squares.any(one => one.y == bottom)

    (left, right) = (min(left, square.x), max(right, square.x))
    (top, bottom) = (min(top, square.y), max(bottom, square.y))
  }

  slid = squares.map(square => Square { x: square.x - left, y: square.y - top })
  prove is_slid(squares, Square { x: left, y: top }, slid)
  in_order = slid.sorted_by(square => (square.y, square.x))
  if not is_in_reading_order(in_order) { panic("a square is listed twice") }
  Shape { squares: in_order, width: right - left + 1, height: bottom - top + 1 }
}

// Reads a drawing in which # is a square, and a period or a space is a gap.
pub fn Shape.parse(drawing: Str) -> Shape {
  spec rows = rows_of(drawing)

  // But for the margin, the shape has a square just where the drawing has a #, and has none twice.
  claim if succeeds {
    any margin: Square { is_read_from(rows, margin, result.squares) }
  }

  claim if succeeds { result.is_within_limits() }

  // A drawing is only refused if it has no square, is too large, or has a stray symbol where the
  // error says.
  claim succeeds
    == ((every row in rows { is_legible(row) })
      and (any row in rows { row.has('#') })
      and not is_too_large(rows))
  claim if fails :unknown_symbol(line, column) {
    symbol_at(rows, column - 1, line - 1) is some(symbol) and not is_legible([symbol])
  }

  claim if fails :too_large { is_too_large(rows) }

  // Squares past the limit are only counted, so that a huge drawing takes little memory to refuse.
  var squares = List<Square>(), count = 0
  for y, line in rows_of(drawing) {
    invariant count == count_drawn(rows[..y]) and squares.size == min(count, max_squares)
    invariant if count <= max_squares { is_read_up_to(rows, 0, y, squares) }

    // Every symbol is still looked at, so a stray one is reported however large the drawing is.
    invariant every row in rows[..y] { is_legible(row) }

    for x, symbol in line.bytes {
      invariant count == count_drawn(rows[..y]) + line.bytes[..x].count_of('#')
      invariant if count <= max_squares { is_read_up_to(rows, x, y, squares) }
      invariant is_legible(line.bytes[..x])

      match symbol {
        '#' => {
          count += 1
          if count <= max_squares { squares.push(Square { x, y }) }
        }
        '.' | ' ' => {}
        else => fail ParseError.unknown_symbol(y + 1, x + 1)
      }
    }
  }

  if squares.is_empty() { fail ParseError.no_squares }
  if count > max_squares { fail ParseError.too_large }
  shape = Shape.of(squares)
  proof box_spans_the_drawing(rows, squares, shape.width, shape.height)
  if max(shape.width, shape.height) > max_side { fail ParseError.too_large }
  shape
}

pub fn Shape.area(self) -> Int { @squares.size }

pub spec fn Shape.is_within_limits(self) -> Bool {
  @squares.size <= 1000 and @width <= 1000 and @height <= 1000
}

fn is_in_reading_order(squares: [Square]) -> Bool {
  claim if result {
    every j in 0..squares.size {
      every i in 0..j { squares[i].is_before(squares[j]) }
    }
  }

  for at in 1..squares.size {
    if not squares[at - 1].is_before(squares[at]) { return false }
  }

  true
}

fn Square.is_before(self, other: Square) -> Bool {
  @y < other.y or (@y == other.y and @x < other.x)
}

fn rows_of(drawing: Str) -> List<Str> { drawing.trim_prefix("\u{feff}").lines() }

spec fn symbol_at(rows: [[u8]], x: Int, y: Int) -> u8? { (try rows.get(y)).get(x) }

spec fn is_legible(row: [u8]) -> Bool {
  every symbol in row { symbol is '#' | '.' | ' ' }
}

spec fn is_too_large(rows: [[u8]]) -> Bool {
  count_drawn(rows) > 1000 or any a: Place {
    any b: Place { are_too_far_apart(rows, a, b) }
  }
}

spec fn count_drawn(rows: [[u8]]) -> Int { rows.sum(row => row.count_of('#')) }

spec fn are_too_far_apart(rows: [[u8]], a: Place, b: Place) -> Bool {
  symbol_at(rows, a.x, a.y) == '#'
    and symbol_at(rows, b.x, b.y) == '#'
    and (b.x - a.x >= 1000 or b.y - a.y >= 1000)
}

spec fn count_at(squares: [Square], x: Int, y: Int) -> Int {
  squares.count(square => square.x == x and square.y == y)
}

spec fn is_read_from(rows: [[u8]], margin: Square, squares: [Square]) -> Bool {
  every at: Place {
    count_at(squares, at.x - margin.x, at.y - margin.y) == Int(symbol_at(rows, at.x, at.y) == '#')
  }
}

// The squares are those that are drawn before column x of row y.
spec fn is_read_up_to(rows: [[u8]], x: Int, y: Int, squares: [Square]) -> Bool {
  every at: Place {
    count_at(squares, at.x, at.y)
      == Int(symbol_at(rows, at.x, at.y) == '#' and (at.y < y or (at.y == y and at.x < x)))
  }
}

// The smallest box around the squares has this size.
spec fn is_box_of(squares: [Square], width: Int, height: Int) -> Bool {
  (every a in squares {
    every b in squares { b.x - a.x < width and b.y - a.y < height }
  })
    and (any a in squares {
      any b in squares { b.x - a.x + 1 == width }
    })
    and (any a in squares {
      any b in squares { b.y - a.y + 1 == height }
    })
}

proof fn box_spans_the_drawing(rows: [[u8]], squares: [Square], width: Int, height: Int) {
  require is_read_up_to(rows, 0, rows.size, squares), is_box_of(squares, width, height)
  claim (max(width, height) > 1000) == any a: Place {
    any b: Place { are_too_far_apart(rows, a, b) }
  }

  prove every square in squares { symbol_at(rows, square.x, square.y) == '#' }
}

pub spec fn is_slid(squares: [Square], margin: Square, slid: [Square]) -> Bool {
  every at: Place {
    count_at(slid, at.x - margin.x, at.y - margin.y) == count_at(squares, at.x, at.y)
  }
}

pub proof fn slid_has_the_same(squares: [Square], margin: Square, slid: [Square], at: Place) {
  require is_slid(squares, margin, slid)
  claim places(slid).has(Place { x: at.x - margin.x, y: at.y - margin.y })
    == places(squares).has(at)

  prove count_at(slid, at.x - margin.x, at.y - margin.y) == count_at(squares, at.x, at.y)
}
