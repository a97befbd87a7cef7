import random
import ../bitboard { Bitboard, Long }
import ../helpers { dense_puzzle, long_puzzle, puzzle_of, random_puzzle }
import ../overlays

type Area = Int where 1 <= it <= 64

fn check_floods<n>(puzzle: Puzzle, seed: Int) {
  (grid, plain) = (Grid.new<n>(puzzle), overlays.lay_out<Long>(puzzle))
  var rng = random.new(seed)
  for round in 0..8 {
    side = round % 2
    indexes = rng.sample(List.filled_by(grid.area, i => i), (grid.area * (round + 3)).ceil_div(10))
    var region = Board.empty<n>(), plain_region = copy plain.nothing
    for index in indexes {
      region.add(grid.number(side, index))
      plain_region.add(grid.area * side + index)
    }

    var reached = List<Int>()
    start = grid.only(grid.number(side, indexes[0])).half(side)
    grid.flood(side, start, region.half(side))
      .each_square(square => { reached.push(grid.area * side + grid.index(square)) })

    squares = region.half(0)
    expect grid.flood_from_top(squares) == grid.flood(0, squares.lowest(), squares)
    expect reached == plain.flood(grid.area * side + indexes[0], plain_region).list()
  }
}

test "a flood reaches just what a plain one does" (seed: Int, area: Area) {
  check_floods<1>(random_puzzle(seed, area, 1, false), seed)
  check_floods<2>(dense_puzzle(seed, 2 * area, 1, false), seed)
  check_floods<4>(random_puzzle(seed, 4 * area, 1, false), seed)
  check_floods<2>(long_puzzle(seed, 2 * area, 1, false), seed)
}

test "a flood works on full words, and on rows that are longer than a word" {
  check_floods<1>(puzzle_of("#".repeat(64), "########/".repeat(8)), each(0..3))
  check_floods<4>(puzzle_of("{"#".repeat(70)}/".repeat(3), "{"#".repeat(14)}/".repeat(15)), 0)
}

fn check_moves<n>(puzzle: Puzzle, way: Way, a: Int, b: Int) {
  (grid, nowhere) = (Grid.new<n>(puzzle), 128 * n)
  move = grid.move_joining(way, grid.number(0, a), grid.number(1, b))
  orientation = moves.orientations(false)[way]
  (from, to) = (orientation.apply(puzzle.first.squares[a]), puzzle.second.squares[b])
  plain = moves.Move { orientation, right: to.x - from.x, down: to.y - from.y }
  for index, square in puzzle.first.squares {
    found = puzzle.second.squares.find(plain.apply(square))
    expect grid.partner(move, grid.number(0, index))
      == (found.map(i => grid.number(1, i)) else nowhere)
  }

  for index, square in puzzle.second.squares {
    found = puzzle.first.squares.find_where(other => plain.apply(other) == square)
    expect grid.partner(move, grid.number(1, index))
      == (found.map(i => grid.number(0, i)) else nowhere)
  }
}

test "a move lays each square on its partner, or on nothing" (seed: Int, area: Area, way: Way) {
  var rng = random.new(seed)
  check_moves<2>(random_puzzle(seed, area, 1, false), way, rng.below(area), rng.below(area))
  check_moves<1>(long_puzzle(seed, area, 1, false), way, rng.below(area), rng.below(area))
}

// Just the corners of a box.
fn corners(size: Int) -> Text {
  "#{".".repeat(size - 2)}#{"/".repeat(size - 1)}#{".".repeat(size - 2)}#"
}

test "nothing wraps around onto a square, even in the widest boxes that there's room for" {
  size = each(3, 45, 87)
  expect not has_room_for(puzzle_of(corners(size), corners(91 - size)))
  puzzle = puzzle_of(corners(size), corners(90 - size))
  for way in 0..8 {
    for pair in 0..16 { check_moves<2>(puzzle, u8(way), pair / 4, pair % 4) }
  }
}

test "nor does a square of a long silhouette land on its own silhouette" {
  (long, compact) = ("###/".repeat(63), "#######/".repeat(27))
  puzzle = each(puzzle_of(long, compact), puzzle_of(compact, long))
  last = puzzle.first.area() - 1
  for way in 0..8 {
    for pair in 0..4 {
      check_moves<4>(puzzle, u8(way), pair / 2 * last, pair % 2 * last)
    }
  }
}

test "the check of the runs refuses a table that has lost a neighbor" {
  var grid = Grid.new<1>(puzzle_of("###/###", "######"))
  expect grid.check_runs()
  grid.beside_runs[0][0][2] = grid.beside_runs[0][0][1]
  expect not grid.check_runs()
}
