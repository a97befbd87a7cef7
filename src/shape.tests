test "a drawing's squares are listed in reading order" {
  shape = Shape.parse(".#\n###\n")
  expect shape.squares.map(square => (square.x, square.y)) == [(1, 0), (0, 1), (1, 1), (2, 1)]
  expect (shape.width, shape.height, shape.area()) == (3, 2, 4)
}

test "margins, line endings and a byte-order mark make no difference" {
  drawing = each("\n\n   #\n  ###  \n\n", "....\r\n..#.\r\n.###", "\u{feff}.#\n###")
  expect Shape.parse(drawing) == Shape.parse(".#\n###")
}

test "a bad drawing is refused" {
  expect Shape.parse("##\n#.x") fails :unknown_symbol(2, 3)
  expect Shape.parse("\t#") fails :unknown_symbol(1, 1)
  expect Shape.parse(each("", "..\n \n")) fails :no_squares
}

test "a silhouette may have 1,000 squares, and no more" {
  thousand = "{"#".repeat(40)}\n".repeat(25)
  expect Shape.parse(thousand).area() == 1000
  expect Shape.parse(thousand + "#") fails :too_large
  expect Shape.parse(thousand + "#x") fails :unknown_symbol(26, 2)
}

test "a silhouette may be 1,000 across and down, with any margin" {
  margin = each(0, 1200)
  (above, left) = ("\n".repeat(margin), ".".repeat(margin))
  for (across, down) in [(1000, 1000), (1001, 2), (2, 1001)] {
    drawing = "{above}{left}#{"\n".repeat(down - 1)}{left}{" ".repeat(across - 1)}#{left}{above}"
    if across == down {
      shape = Shape.parse(drawing)
      expect (shape.width, shape.height) == (1000, 1000)
    } else {
      expect Shape.parse(drawing) fails :too_large
    }
  }
}

type Symbol = square | period | space

test "a drawing is read as just the squares that were drawn" (rows: List<List<Symbol>>) {
  var drawing = "", drawn = List<Square>()
  for y, row in rows {
    for x, symbol in row {
      drawing += ["#", ".", " "][Int(symbol)]
      if symbol is :square { drawn.push(Square { x, y }) }
    }

    drawing += if y % 3 == 0 { "\r\n" } else { "\n" }
  }

  left = drawn.map(square => square.x).min() else return
  if drawn.size > 1000
      or drawn.any(square => square.x - left >= 1000 or square.y - drawn[0].y >= 1000) {
    expect Shape.parse(drawing) fails :too_large
    return
  }

  expect Shape.parse(drawing).squares
    == drawn.map(square => Square { x: square.x - left, y: square.y - drawn[0].y })
}
