test "a drawing's squares are listed in reading order" {
  shape = Shape.parse(".#\n###\n")
  expect shape.squares.map(square => (square.x, square.y)) == [(1, 0), (0, 1), (1, 1), (2, 1)]
  expect (shape.width, shape.height, shape.area()) == (3, 2, 4)
}

test "margins, line endings and a byte-order mark make no difference" {
  drawing = each("\n\n   #\n  ###  \n\n", "....\r\n..#.\r\n.###", "\u{feff}.#\n###")
  expect Shape.parse(drawing) == Shape.parse(".#\n###")
}

test "a bad drawing is refused" {
  expect Shape.parse("##\n#.x") fails :unknown_symbol(2, 3)
  expect Shape.parse("\t#") fails :unknown_symbol(1, 1)
  expect Shape.parse(each("", "..\n \n")) fails :no_squares
}

type Symbol = square | period | space

test "a drawing is read as just the squares that were drawn" (rows: List<List<Symbol>>) {
  var drawing = "", drawn = List<Square>()
  for y, row in rows {
    for x, symbol in row {
      drawing += ["#", ".", " "][Int(symbol)]
      if symbol is :square { drawn.push(Square { x, y }) }
    }

    drawing += if y % 3 == 0 { "\r\n" } else { "\n" }
  }

  left = drawn.map(square => square.x).min() else return
  expect Shape.parse(drawing).squares
    == drawn.map(square => Square { x: square.x - left, y: square.y - drawn[0].y })
}
