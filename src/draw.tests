import ./helpers { piece_of, puzzle_of, random_puzzle }
import ./sample_cuts { cut_of, lettered_cut }

fn bar_to_block() -> Cut {
  halves = [piece_of([(0, 0), (1, 0)], turns: 1), piece_of([(2, 0), (3, 0)], 1, 3, 1, true)]
  cut_of(puzzle_of("####", "##/##"), halves)
}

test "the arrangements are side by side if they fit" {
  expect draw(bar_to_block(), Style { columns: 32, has_color: false }) == """
    ┌───────┬───────┐      ┌───┬───┐
    │ A   A │ B   B │      │ A │ B │
    └───────┴───────┘      │   │   │
                           │ A │ B │
                           └───┴───┘
     A  2 squares, turned a quarter clockwise
     B  2 squares, flipped left to right, then turned a quarter clockwise

    """
}

test "on a narrow screen, one goes above the other" {
  lines = draw(bar_to_block(), Style { columns: 31, has_color: false }).lines().map(l => "{l}")
  expect lines[2..5] == ["└───────┴───────┘", "┌───┬───┐", "│ A │ B │"]
}

type Area = Int where 1 <= it <= 40
type Columns = Int where 1 <= it <= 90

fn cut_into_squares(puzzle: cut.Puzzle) -> Cut {
  pieces = List.filled_by(puzzle.first.area(), at => {
    (from, to) = (puzzle.first.squares[at], puzzle.second.squares[at])
    piece_of([(from.x, from.y)], to.x - from.x, to.y - from.y)
  })

  cut_of(puzzle, pieces)
}

test "no picture is wider than the page, unless it's as narrow as its names allow" (
  seed: Int,
  area: Area,
  columns: Columns,
) {
  puzzle = random_puzzle(seed, area, 1, false)
  drawing = draw(cut_into_squares(puzzle), Style { columns, has_color: false })
  lines = drawing.lines()
  narrowest = max(puzzle.first.width, puzzle.second.width) * (if area > 26 { 3 } else { 2 }) + 1
  for line in lines[..lines.size - area] { expect line.char_count() <= max(columns, narrowest) }

  // The list of pieces is the same at any width.
  expect lines[lines.size - area] == " A  1 square, not turned"
}

test "26 pieces have names of one letter, and fit squares of one column" {
  bars = puzzle_of("#".repeat(26), "#".repeat(26))
  expect draw(cut_into_squares(bars), Style { columns: 53, has_color: false }).contains("│Y│Z│")
}

test "a hole is outlined and left empty" {
  ring = lettered_cut("AAA/A.A/AAA")
  expect draw(ring, Style { columns: 13, has_color: false }).starts_with("""
    ┌───────────┐
    │ A   A   A │
    │   ┌───┐   │
    │ A │   │ A │
    │   └───┘   │
    │ A   A   A │
    └───────────┘
    """)
}

test "color adds nothing but a background for each piece" {
  colored = draw(bar_to_block(), Style { columns: 80, has_color: true })
  (pink, blue, reset) = ("\u{1b}[38;5;16;48;5;217m", "\u{1b}[38;5;16;48;5;153m", "\u{1b}[0m")
  expect colored.contains("│{pink} A {reset}│{blue} B {reset}│")
  expect colored.replace(pink, "").replace(blue, "").replace(reset, "")
    == draw(bar_to_block(), Style { columns: 80, has_color: false })
}

test "each color is light enough for black letters, and no two are the same" {
  expect Set.of(pastels).size == pastels.size
  for color in pastels {
    // From 16 to 231 is a cube of red, green and blue, whose level 2 is about half. Grays follow.
    levels = [(color - 16) / 36, (color - 16) / 6 % 6, (color - 16) % 6]
    expect if color < 232 { levels.all(level => level >= 2) } else { 248 <= color <= 255 }
  }
}

test name_of {
  0   => "A"
  25  => "Z"
  26  => "AA"
  701 => "ZZ"
  702 => "AAA"
}

test describe {
  Orientation { is_flipped: false, turns: 0 } => "not turned"
  Orientation { is_flipped: true, turns: 0 }  => "flipped left to right"
  Orientation { is_flipped: true, turns: 2 }  => "flipped left to right, then turned halfway round"
}
