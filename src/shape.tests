test "a drawing's squares are listed in reading order" {
  shape = Shape.parse(".#\n###\n")
  expect shape.squares.map(square => (square.x, square.y)) == [(1, 0), (0, 1), (1, 1), (2, 1)]
  expect (shape.width, shape.height, shape.area()) == (3, 2, 4)
}

test "margins, line endings and a byte-order mark make no difference" {
  drawing = each("\n\n   #\n  ###  \n\n", "....\r\n..#.\r\n.###", "\u{feff}.#\n###")
  expect Shape.parse(drawing) == Shape.parse(".#\n###")
}

test "a bad drawing is refused" {
  expect Shape.parse("##\n#.x") fails :unknown_symbol(2, 3)
  expect Shape.parse("\t#") fails :unknown_symbol(1, 1)
  expect Shape.parse(each("", "..\n \n")) fails :no_squares
}
