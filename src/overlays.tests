import ./bitboard { Fixed, Long }
import ./helpers { puzzle_of, random_puzzle }

type Area = Int where 1 <= it <= 12

test "a bar meets a block in dominoes and single squares" {
  overlays = overlays_of<Fixed<1>>(puzzle_of("####", "##/##", is_one_sided: true))
  expect overlays.patches.map(patch => patch.size) == List.filled(24, 2) + List.filled(16, 1)
}

test "a flood doesn't cross a corner, the end of a row, or into the other silhouette" {
  overlays = overlays_of<Long>(puzzle_of(".##/#../##.", "#####"))
  expect overlays.flood(0, overlays.all).list() == [0, 1]
  expect overlays.flood(4, overlays.all).list() == [2, 3, 4]
  expect overlays.flood(5, overlays.all).list() == [5, 6, 7, 8, 9]
}

test "each pair of squares meets once in each orientation, in a patch that moves as one" (
  seed: Int,
  area: Area,
  is_one_sided: Bool,
) {
  puzzle = random_puzzle(seed, area, 1, is_one_sided)
  overlays = overlays_of<Fixed<1>>(puzzle)
  var meetings = Set<(Orientation, Int, Int)>()
  for patch in overlays.patches {
    squares = patch.squares.within(overlays.first).list()
    expect patch.size == squares.size and patch.squares.count() == 2 * patch.size
    expect overlays.flood(squares[0], patch.squares).list() == squares
    var shifts = Set<(Int, Int)>()
    for a in squares {
      b = overlays.partner(patch, a)
      expect patch.squares.has(b) and overlays.partner(patch, b) == a
      (from, to) =
        (patch.orientation.apply(puzzle.first.squares[a]), puzzle.second.squares[b - area])
      shifts.add((to.x - from.x, to.y - from.y))
      expect meetings.add((patch.orientation, a, b))
    }

    expect shifts.size == 1
  }

  expect meetings.size == area * area * if is_one_sided { 4 } else { 8 }
}

test "the index finds the same patches as a scan" (
  seed: Int,
  area: Area,
  min_size: Area,
  a: u8,
  b: u8,
) {
  overlays = overlays_of<Long>(random_puzzle(seed, area, 1, false))
  var wanted = copy overlays.nothing, found = List<Int>(), expected = List<Int>()
  wanted.add(Int(a) % (2 * area))
  wanted.add(Int(b) % (2 * area))
  overlays.each_holder(wanted, min_size, patch => {
    found.push(patch)
    true
  })

  for index, patch in overlays.patches {
    if patch.size >= min_size and patch.squares.has_all(wanted) { expected.push(index) }
  }

  expect found == expected
}
