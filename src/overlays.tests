import ./bitboard { Fixed, Long }
import ./helpers { dense_puzzle, puzzle_of, random_puzzle }

type Area = Int where 1 <= it <= 12

test "a bar meets a block in dominoes and single squares" {
  overlays = overlays_of<Fixed<1>>(puzzle_of("####", "##/##", is_one_sided: true))
  expect overlays.patches.map(patch => patch.size) == List.filled(24, 2) + List.filled(16, 1)
}

test "a flood doesn't cross a corner, the end of a row, or into the other silhouette" {
  overlays = overlays_of<Long>(puzzle_of(".##/#../##.", "#####"))
  expect overlays.flood(0, overlays.all).list() == [0, 1]
  expect overlays.flood(4, overlays.all).list() == [2, 3, 4]
  expect overlays.flood(5, overlays.all).list() == [5, 6, 7, 8, 9]
}

test "each pair of squares meets once in each orientation, in a patch that moves as one" (
  seed: Int,
  area: Area,
  is_one_sided: Bool,
) {
  puzzle = random_puzzle(seed, area, 1, is_one_sided)
  overlays = overlays_of<Fixed<1>>(puzzle)
  var meetings = Set<(Orientation, Int, Int)>()
  for patch in overlays.patches {
    squares = patch.squares.within(overlays.first).list()
    expect patch.size == squares.size and patch.squares.count() == 2 * patch.size
    expect overlays.flood(squares[0], patch.squares).list() == squares
    var shifts = Set<(Int, Int)>()
    for a in squares {
      b = overlays.partner(patch, a)
      expect patch.squares.has(b) and overlays.partner(patch, b) == a
      (from, to) =
        (patch.orientation.apply(puzzle.first.squares[a]), puzzle.second.squares[b - area])
      shifts.add((to.x - from.x, to.y - from.y))
      expect meetings.add((patch.orientation, a, b))
    }

    expect shifts.size == 1
  }

  expect meetings.size == area * area * if is_one_sided { 4 } else { 8 }
}

test "the index finds the same patches as a scan" (
  seed: Int,
  area: Area,
  min_size: Area,
  picks: [u8; 12],
) {
  overlays = overlays_of<Long>(dense_puzzle(seed, 2 * area, 1, false))
  var wanted = copy overlays.nothing
  for pick in picks {
    square = Int(pick) % (4 * area)
    wanted.add(square)
    holders = overlays.holders_of(square, min_size).list()
    covers = overlays.covers_of(wanted, min_size).list()
    large = List
      .filled_by(overlays.patches.size, at => at)
      .filter(at => overlays.patches[at].size >= min_size)
    expect holders == large.filter(at => overlays.patches[at].squares.has(square))
    expect covers == large.filter(at => overlays.patches[at].squares.has_all(wanted))
  }
}
