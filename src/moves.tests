fn oriented(drawing: Str, orientation: Orientation) -> Shape {
  orientation.shape_of(Shape.parse(drawing).squares)
}

test "a piece is flipped from left to right, and then turned clockwise" {
  ell = "#.\n#.\n##"
  expect oriented(ell, Orientation { is_flipped: false, turns: 1 }) == Shape.parse("###\n#..")
  expect oriented(ell, Orientation { is_flipped: true, turns: 0 }) == Shape.parse(".#\n.#\n##")
  expect oriented(ell, Orientation { is_flipped: true, turns: 1 }) == Shape.parse("#..\n###")
}

test "there are eight different orientations, and four of one-sided material" {
  expect Set.of(orientations(false).map(way => way.apply(Square { x: 1, y: 2 }))).size == 8
  expect orientations(true) == orientations(false).filter(way => not way.is_flipped)
}

test "an orientation's inverse puts a square back" {
  way = each(orientations(false))
  square = Square { x: 1, y: 2 }
  expect way.inverse().apply(way.apply(square)) == square
}

test "the simplest move flips a piece only if no turn will do" {
  move = Move { orientation: each(orientations(false)), right: 3, down: -5 }
  (drawing, is_symmetric) = each(("###\n.#.", true), ("###\n#..", false))
  from = Shape.parse(drawing).squares
  to = from.map(square => move.apply(square))
  found = simplest_move(from, to) else panic("there is a move")
  expect Set.of(from.map(square => found.apply(square))) == Set.of(to)
  expect found.orientation.is_flipped == (move.orientation.is_flipped and not is_symmetric)
  expect simplest_move(from, Shape.parse("####").squares) is none
}
