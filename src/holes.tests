import ./helpers { shape_of }

fn hole_count(drawing: Str) -> Int { Holes.of(shape_of(drawing)).count }

test hole_count {
  "#"                             => 0
  "#.#/###"                       => 0
  "###/#.#/###"                   => 1
  "####/#..#/#.##/####"           => 1
  "#####/#.#.#/#####"             => 2
  "#####/#...#/#.#.#/#...#/#####" => 1
}

test "gaps that meet at a corner aren't joined" {
  expect hole_count("##./#.#/###") == 1
  expect hole_count(".#./#.#/.#.") == 1
  expect hole_count("####/#.##/##.#/####") == 2
}

test "a hole has neither the squares nor the gaps that lead outside" {
  holes = Holes.of(shape_of("#####/#.#../#####"))
  expect List.filled_by(7, i => holes.has(Square { x: i - 1, y: 1 }))
    == [false, false, true, false, false, false, false]
}
