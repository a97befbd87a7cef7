// Draws a cut in both arrangements, with an outline around each piece and its name in each square.
import ./cut { Cut, Piece }
import ./moves { Orientation }
import ./page { Arrangement }
import ./shape { Shape, Square, places }

// `columns` is the width of the page.
pub data Style { columns: Int, has_color: Bool }

// A square has this many columns between its outlines if there's room, and so does a name in the
// list.
const full_width = 3

pub const gutter = "      "
pub const pastels = [217, 153, 229, 157, 183, 223, 159, 218, 193, 147, 252, 180]

// Indexed by which lines leave the corner: 1 for up, 2 for down, 4 for left and 8 for right.
const corners = [" ", "╵", "╷", "│", "╴", "┘", "┐", "┤", "╶", "└", "┌", "├", "─", "┴", "┬", "┼"]

// One arrangement. A square is `inside` columns wide between its outlines.
type Picture {
  shape: Shape,
  owners: Map<Square, Int>,
  inside: Int,
  has_color: Bool,
  shown: ProofOnly<Arrangement>,
}
  claim @shown.width == @shape.width and @shown.height == @shape.height
  claim @shown.inside == @inside and @inside >= 1 and @shown.has_color == @has_color
  claim every square: Square { @owners.get(square) == @shown.piece_at(square.x, square.y) }

pub fn draw(cut: Cut, style: Style) -> Text {
  claim result == page.of_cut(cut, style)

  inside = square_width(cut, style)
  first = Picture.new(cut.puzzle.first, cut.pieces.map(piece => piece.squares), inside, style)
  second =
    Picture.new(cut.puzzle.second, cut.pieces.map(piece => piece.moved_squares()), inside, style)
  prove first.shown == page.before(cut, style) and second.shown == page.after(cut, style)
  text_of(lay_out(first, second, style.columns)) + text_of(first.legend(cut.pieces))
}

// The width of the wider picture, which is more than the page's if it can't be drawn any narrower.
pub fn columns_needed(cut: Cut, style: Style) -> Int {
  claim result == page.columns_needed(cut, style)

  wider_picture(cut, square_width(cut, style))
}

fn square_width(cut: Cut, style: Style) -> Int {
  claim result == page.square_width(cut, style)

  longest_name = name_of(cut.pieces.size - 1).size
  for inside in [full_width, 2] {
    if wider_picture(cut, inside) <= style.columns { return max(inside, longest_name) }
  }

  longest_name
}

fn wider_picture(cut: Cut, inside: Int) -> Int {
  max(picture_width(cut.puzzle.first, inside), picture_width(cut.puzzle.second, inside))
}

fn picture_width(shape: Shape, inside: Int) -> Int { shape.width * (inside + 1) + 1 }

fn text_of(lines: [Text]) -> Text {
  claim result == page.text_of(lines)

  var text = ""
  for line in lines { text += "{line.trim_end_chars(" ")}\n" }
  text
}

fn lay_out(first: Picture, second: Picture, columns: Int) -> List<Text> {
  claim result == page.pictures(first.shown, second.shown, columns)

  if first.width() + gutter.size + second.width() <= columns {
    List.filled_by(
      max(first.height(), second.height()),
      row => first.line(row) + gutter + second.line(row),
    )
  } else {
    List.filled_by(first.height(), row => first.line(row))
      + List.filled_by(second.height(), row => second.line(row))
  }
}

fn Picture.legend(self, pieces: [Piece]) -> List<Text> {
  claim result == @shown.legend(pieces)

  List.filled_by(pieces.size, at => @legend_line(at, pieces[at]))
}

fn Picture.legend_line(self, at: Size, piece: Piece) -> Text {
  claim result == @shown.legend_line(at, piece)

  size = piece.squares.size.with_noun("square", "squares")
  "{@paint(at, centered(name_of(at), max(full_width, @inside)))} {size}, {describe(piece.move.orientation)}"
}

// A to Z, and then AA, AB and so on.
pub fn name_of(piece: Size) -> Text {
  claim result == page.name(piece)

  letter = "{Char(u8(Int('A') + piece % 26))}"
  if piece < 26 { letter } else { name_of(piece / 26 - 1) + letter }
}

fn describe(orientation: Orientation) -> Text {
  claim result == page.words(orientation)

  turn = match orientation.turns {
    0 => "not turned"
    1 => "turned a quarter clockwise"
    2 => "turned halfway round"
    else => "turned a quarter counterclockwise"
  }

  if not orientation.is_flipped { return turn }
  if orientation.turns == 0 {
    "flipped left to right"
  } else {
    "flipped left to right, then {turn}"
  }
}

fn Picture.new(shape: Shape, pieces: [List<Square>], inside: Int, style: Style) -> Picture {
  require inside >= 1
  spec laid = pieces.map(piece => places(piece))
  claim result.shown == page.arrangement(shape, laid, inside, style)

  var owners = Map<Square, Int>()
  for index, squares in pieces {
    invariant every square: Square {
      owners.get(square) == page.last_with(laid[..index], square.x, square.y)
    }

    for at, added in squares {
      invariant every square: Square {
        owners.get(square)
          == if squares[..at].has(square) {
            index
          } else {
            page.last_with(laid[..index], square.x, square.y)
          }
      }

      owners[added] = index
    }
  }

  Picture {
    shape,
    owners,
    inside,
    has_color: style.has_color,
    shown: proof_only(page.arrangement(shape, laid, inside, style)),
  }
}

fn Picture.width(self) -> Int { picture_width(@shape, @inside) }
fn Picture.height(self) -> Int { @shape.height * 2 + 1 }

fn Picture.owner(self, x: Int, y: Int) -> Int? {
  claim result == @shown.piece_at(x, y)

  @owners.get(Square { x, y })
}

// Even rows run along the squares' top edges, and odd rows through their middles. Rows below the
// picture are blank.
fn Picture.line(self, row: Int) -> Text {
  require row >= 0
  claim result == @shown.line(row)

  var line = ""
  for x in 0..@shape.width {
    invariant line == range_list(0, x).flat_map(at => @shown.narrow(at, row) + @shown.wide(at, row))

    line += @narrow(x, row) + @wide(x, row)
  }

  line + @narrow(@shape.width, row)
}

fn Picture.wide(self, x: Int, row: Int) -> Text {
  require row >= 0
  claim result == @shown.wide(x, row)

  owner = @owner(x, row / 2)
  if row % 2 == 1 {
    @paint(owner, centered(owner.map(piece => name_of(piece)) else "", @inside))
  } else if owner == @owner(x, row / 2 - 1) {
    @paint(owner, centered("", @inside))
  } else {
    "─".repeat(@inside)
  }
}

fn Picture.narrow(self, x: Int, row: Int) -> Text {
  claim result == @shown.narrow(x, row)

  if row % 2 == 0 { @corner(x, row / 2) } else { @left_edge(x, row / 2) }
}

fn Picture.left_edge(self, x: Int, y: Int) -> Text {
  if @owner(x - 1, y) == @owner(x, y) { @paint(@owner(x, y), " ") } else { "│" }
}

// Draws a square's top left corner.
fn Picture.corner(self, x: Int, y: Int) -> Text {
  (above_left, above) = (@owner(x - 1, y - 1), @owner(x, y - 1))
  (left, own) = (@owner(x - 1, y), @owner(x, y))
  lines = Int(above_left != above)
    + 2 * Int(left != own)
    + 4 * Int(above_left != left)
    + 8 * Int(above != own)
  if lines == 0 { @paint(own, " ") } else { corners[lines] }
}

fn centered(name: Str, width: Int) -> Text {
  claim result == page.centered(name, width)

  spare = width - name.size
  " ".repeat(spare / 2) + name + " ".repeat(spare - spare / 2)
}

fn Picture.paint(self, owner: Int?, text: Str) -> Text {
  proved require if owner is some(piece) { piece >= 0 }
  claim result == @shown.painted(owner, text)

  if @has_color and owner is some(piece) {
    "\u{1b}[38;5;16;48;5;{pastels[piece % pastels.size]}m{text}\u{1b}[0m"
  } else {
    text
  }
}
