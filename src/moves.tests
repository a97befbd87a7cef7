import ./shape { Shape }

fn oriented(drawing: Str, orientation: Orientation) -> Shape {
  Shape.of(Shape.parse(drawing).squares.map(square => orientation.apply(square)))
}

test "a piece is flipped from left to right, and then turned clockwise" {
  ell = "#.\n#.\n##"
  expect oriented(ell, Orientation { is_flipped: false, turns: 1 }) == Shape.parse("###\n#..")
  expect oriented(ell, Orientation { is_flipped: true, turns: 0 }) == Shape.parse(".#\n.#\n##")
  expect oriented(ell, Orientation { is_flipped: true, turns: 1 }) == Shape.parse("#..\n###")
}

test "there are eight different orientations, and four of one-sided material" {
  expect Set.of(orientations(false).map(way => way.apply(Square { x: 1, y: 2 }))).size == 8
  expect orientations(true) == orientations(false).filter(way => not way.is_flipped)
}

test "an orientation's inverse puts a square back" {
  way = each(orientations(false))
  square = Square { x: 1, y: 2 }
  expect way.inverse().apply(way.apply(square)) == square
}
