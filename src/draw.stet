// Draws a cut in both arrangements, with an outline around each piece and its name in each square.
import ./cut { Cut }
import ./moves { Orientation }
import ./shape { Shape, Square }

// The two arrangements go side by side if they fit in this many columns.
pub data Style { columns: Int, has_color: Bool }

const gutter = "      "
const pastels = [217, 153, 229, 157, 183, 223, 159, 218, 193, 147, 252, 180]

// Indexed by which lines leave the corner: 1 for up, 2 for down, 4 for left and 8 for right.
const corners = [" ", "╵", "╷", "│", "╴", "┘", "┐", "┤", "╶", "└", "┌", "├", "─", "┴", "┬", "┼"]

// One arrangement. A square is `inside` columns wide between its outlines.
type Picture { shape: Shape, owners: Map<Square, Int>, inside: Int, has_color: Bool }

pub fn draw(cut: Cut, style: Style) -> Text {
  first = Picture.new(cut.puzzle.first, cut.pieces.map(piece => piece.squares), style)
  second = Picture.new(cut.puzzle.second, cut.pieces.map(piece => piece.moved_squares()), style)
  var lines = List<Text>()
  if first.width() + gutter.size + second.width() <= style.columns {
    for row in 0..max(first.height(), second.height()) {
      lines.push(first.line(row) + gutter + second.line(row))
    }
  } else {
    for row in 0..first.height() { lines.push(first.line(row)) }
    for row in 0..second.height() { lines.push(second.line(row)) }
  }

  for index, piece in cut.pieces {
    name = first.paint(index, first.centered(name_of(index)))
    size = piece.squares.size.with_noun("square", "squares")
    lines.push("{name} {size}, {describe(piece.move.orientation)}")
  }

  lines.map(line => "{line.trim_end()}\n").join("")
}

// A to Z, and then AA, AB and so on.
fn name_of(piece: Int) -> Text {
  letter = "{Char(u8(Int('A') + piece % 26))}"
  if piece < 26 { letter } else { name_of(piece / 26 - 1) + letter }
}

fn describe(orientation: Orientation) -> Text {
  turn = match orientation.turns {
    0 => "not turned"
    1 => "turned a quarter clockwise"
    2 => "turned halfway round"
    else => "turned a quarter counterclockwise"
  }

  if not orientation.is_flipped { return turn }
  if orientation.turns == 0 {
    "flipped left to right"
  } else {
    "flipped left to right, then {turn}"
  }
}

fn Picture.new(shape: Shape, pieces: [List<Square>], style: Style) -> Picture {
  var owners = Map<Square, Int>()
  for index, squares in pieces {
    for square in squares { owners[square] = index }
  }

  Picture { shape, owners, inside: max(3, name_of(pieces.size).size), has_color: style.has_color }
}

fn Picture.width(self) -> Int { @shape.width * (@inside + 1) + 1 }
fn Picture.height(self) -> Int { @shape.height * 2 + 1 }
fn Picture.owner(self, x: Int, y: Int) -> Int? { @owners.get(Square { x, y }) }

// Even rows run along the squares' top edges, and odd rows through their middles. Rows below the
// picture are blank.
fn Picture.line(self, row: Int) -> Text {
  y = row / 2
  var line = ""
  for x in 0..=@shape.width {
    owner = @owner(x, y)
    line += if row % 2 == 0 { @corner(x, y) } else { @left_edge(x, y) }
    if x == @shape.width { break }
    line += if row % 2 == 1 {
      @paint(owner, @centered(owner.map(piece => name_of(piece)) else ""))
    } else if owner == @owner(x, y - 1) {
      @paint(owner, @centered(""))
    } else {
      "─".repeat(@inside)
    }
  }

  line
}

fn Picture.left_edge(self, x: Int, y: Int) -> Text {
  if @owner(x - 1, y) == @owner(x, y) { @paint(@owner(x, y), " ") } else { "│" }
}

// Draws a square's top left corner.
fn Picture.corner(self, x: Int, y: Int) -> Text {
  (above_left, above) = (@owner(x - 1, y - 1), @owner(x, y - 1))
  (left, own) = (@owner(x - 1, y), @owner(x, y))
  lines = Int(above_left != above)
    + 2 * Int(left != own)
    + 4 * Int(above_left != left)
    + 8 * Int(above != own)
  if lines == 0 { @paint(own, " ") } else { corners[lines] }
}

fn Picture.centered(self, name: Str) -> Text {
  name.pad_start((@inside + name.size) / 2).pad_end(@inside)
}

fn Picture.paint(self, owner: Int?, text: Str) -> Text {
  if @has_color and owner is some(piece) {
    "\u{1b}[38;5;16;48;5;{pastels[piece % pastels.size]}m{text}\u{1b}[0m"
  } else {
    text
  }
}
