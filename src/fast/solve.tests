import ../helpers { dense_puzzle, long_puzzle, puzzle_of, random_puzzle }
import ../shape { Shape }
import ../solve as plain

const shapes = embed "../../shapes/"

type Area = Int where 1 <= it <= 40
type SmallSize = Int where 1 <= it <= 9
type SmallBudget = Int where 1 <= it <= 30_000
type FewCuts = Int where 1 <= it <= 5

fn check_against_plain(puzzle: Puzzle, overlays: Int, cuts_to_keep: Int = 3, seed: Int = 0) {
  settings = Settings { overlays, cuts_to_keep, seed }
  expect solve(puzzle, settings) == plain.plain_solve(puzzle, settings)
}

fn drawn(name: Str) -> Shape {
  (_, drawing) = shapes.first_where(((path, _)) => path == "{name}.txt") else panic("no such file")
  Shape.parse(drawing.utf8_lossy())
}

test "the outcome is the plain search's" (
  seed: Int,
  area: Area,
  min_size: SmallSize,
  is_one_sided: Bool,
  limit: SmallBudget,
  cuts_to_keep: FewCuts,
) {
  check_against_plain(random_puzzle(seed, area, min_size, is_one_sided), limit, cuts_to_keep, seed)
  check_against_plain(dense_puzzle(seed, area, min_size, is_one_sided), limit, cuts_to_keep, seed)
}

test "so it is on drawn silhouettes, for each size of board" {
  set_time_limit(120s)
  (first, second, min_size, is_one_sided) = each(
    ("teapot", "cat", 4, false),
    ("batch/mug-85", "batch/rabbit-85", 8, true),
    ("batch/cat-160", "batch/kettle-160", 6, true),
  )
  check_against_plain(
    Puzzle { first: drawn(first), second: drawn(second), min_size, is_one_sided },
    1_000_000,
  )
}

test "so it is at the edge of each size of board" {
  set_time_limit(120s)
  check_against_plain(dense_puzzle(1, each(64, 65, 128, 129, 255), 4, true), 50_000)
}

test "so it is for a long silhouette and a compact one" (
  seed: Int,
  area: Area,
  min_size: SmallSize,
  is_one_sided: Bool,
) {
  check_against_plain(long_puzzle(seed, area, min_size, is_one_sided), 30_000, seed: seed)
}

test "so it is for such a pair on each size of board" {
  set_time_limit(120s)
  (seed, area) = (each(0..3), each(60, 100, 200))
  check_against_plain(long_puzzle(seed, area, 1 + seed, seed > 0), 200_000)
}

test "so it is for a tall rectangle and a compact one" {
  check_against_plain(puzzle_of("###/".repeat(63), "#######/".repeat(27)), 1_000_000)
}

// A bar of 44 squares and one more that's far from it, and a bar of 45.
fn bars(distance: Int) -> Puzzle {
  puzzle_of("{"#".repeat(44)}{"/".repeat(distance)}#", "#/".repeat(45))
}

test "so it is with the widest silhouettes that there's room for" {
  check_against_plain(bars(44), 50_000)
}

test "it leaves too wide a puzzle, or too many squares or patches, to the plain search" {
  set_time_limit(120s)
  settings = Settings { overlays: 1, cuts_to_keep: 1, seed: 0 }
  dots = "{"#.".repeat(11)}/{".#".repeat(11)}/".repeat(5)
  expect solve(each([bars(45), dense_puzzle(1, 256, 4, true), puzzle_of(dots, dots)]), settings)
    is none
}
