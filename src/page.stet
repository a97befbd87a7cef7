// What the drawing of a cut has to be, byte for byte, in terms of the cut alone. None of this is
// built: draw.stet is proved to give the same.
import ./cut { Cut, Piece, layers }
import ./draw { Style, gutter, pastels }
import ./moves { Orientation }
import ./shape { Place, Shape, places }

// Each piece's squares, in a box of width by height. A square is `inside` columns wide.
pub spec data Arrangement {
  pieces: List<List<Place>>,
  width: Int,
  height: Int,
  inside: Int,
  has_color: Bool,
}

pub spec fn arrangement(
  shape: Shape,
  pieces: [List<Place>],
  inside: Int,
  style: Style,
) -> Arrangement {
  Arrangement {
    pieces,
    width: shape.width,
    height: shape.height,
    inside,
    has_color: style.has_color,
  }
}

// A square has the most of 3, 2 or 1 columns with which both pictures fit, but has room for any
// name.
pub spec fn square_width(cut: Cut, style: Style) -> Int {
  wanted = if both_fit(cut, 3, style) { 3 } else if both_fit(cut, 2, style) { 2 } else { 1 }
  max(wanted, name(cut.pieces.size - 1).size)
}

spec fn both_fit(cut: Cut, inside: Int, style: Style) -> Bool {
  cut.puzzle.first.width * (inside + 1) + 1 <= style.columns
    and cut.puzzle.second.width * (inside + 1) + 1 <= style.columns
}

// The width of the wider picture, as it's drawn.
pub spec fn columns_needed(cut: Cut, style: Style) -> Int {
  max(before(cut, style).columns(), after(cut, style).columns())
}

pub spec fn before(cut: Cut, style: Style) -> Arrangement {
  arrangement(
    cut.puzzle.first,
    cut.pieces.map(piece => places(piece.squares)),
    square_width(cut, style),
    style,
  )
}

pub spec fn after(cut: Cut, style: Style) -> Arrangement {
  arrangement(
    cut.puzzle.second,
    cut.pieces.map(piece => piece.moved_places()),
    square_width(cut, style),
    style,
  )
}

pub spec fn of_cuts(cuts: [Cut], style: Style) -> [u8] {
  last = cuts.last() else return []
  count = decimal_with_commas(last.pieces.size)
    + " "
    + if last.pieces.size == 1 { "piece" } else { "pieces" }
  heading = "Cut " + signed_decimal(cuts.size) + ": " + count + "\n"
  of_cuts(cuts[..cuts.size - 1], style) + heading + of_cut(last, style) + "\n"
}

// The pieces before and after their moves, and then a line for each.
pub spec fn of_cut(cut: Cut, style: Style) -> [u8] {
  opaque

  first = before(cut, style)
  text_of(pictures(first, after(cut, style), style.columns)) + text_of(first.legend(cut.pieces))
}

pub spec fn text_of(lines: [[u8]]) -> [u8] {
  lines.flat_map(line => line.trim_end_chars(" ") + "\n")
}

pub spec fn pictures(first: Arrangement, second: Arrangement, columns: Int) -> [[u8]] {
  if first.columns() + gutter.size + second.columns() <= columns {
    range_list(0, max(first.rows(), second.rows()))
      .map(row => first.line(row) + gutter + second.line(row))
  } else {
    range_list(0, first.rows()).map(row => first.line(row))
      + range_list(0, second.rows()).map(row => second.line(row))
  }
}

pub spec fn Arrangement.legend(self, pieces: [Piece]) -> [[u8]] {
  range_list(0, pieces.size).map(at => @legend_line(at, pieces[at]))
}

pub spec fn Arrangement.legend_line(self, at: Int, piece: Piece) -> [u8] {
  opaque

  size = piece.squares.size
  @painted(at, centered(name(at), max(3, @inside)))
    + " "
    + decimal_with_commas(size)
    + " "
    + (if size == 1 { "square" } else { "squares" })
    + ", "
    + words(piece.move.orientation)
}

pub spec fn Arrangement.columns(self) -> Int { @width * (@inside + 1) + 1 }
pub spec fn Arrangement.rows(self) -> Int { 2 * @height + 1 }

pub spec fn Arrangement.piece_at(self, x: Int, y: Int) -> Int? { last_with(@pieces, x, y) }

pub spec fn last_with(pieces: [List<Place>], x: Int, y: Int) -> Int? {
  claim if result is some(at) { 0 <= at < pieces.size }

  last = try pieces.last()
  if last.has(Place { x, y }) { return pieces.size - 1 }
  last_with(pieces[..pieces.size - 1], x, y)
}

// Each square has a narrow column on its left, and so has the right side of the box.
pub spec fn Arrangement.line(self, row: Int) -> [u8] {
  opaque

  range_list(0, @width).flat_map(x => @narrow(x, row) + @wide(x, row)) + @narrow(@width, row)
}

// An edge has a line just where it has different pieces on its two sides, or a piece on only one.
pub spec fn Arrangement.has_left_line(self, x: Int, y: Int) -> Bool {
  @piece_at(x - 1, y) != @piece_at(x, y)
}

pub spec fn Arrangement.has_top_line(self, x: Int, y: Int) -> Bool {
  @piece_at(x, y - 1) != @piece_at(x, y)
}

// A square's top edge in an even row, and its label in an odd one.
pub spec fn Arrangement.wide(self, x: Int, row: Int) -> [u8] {
  y = row / 2
  if row % 2 == 0 and @has_top_line(x, y) { return "─".repeat(@inside) }
  if row % 2 == 1 and @piece_at(x, y) is some(piece) { return @label(piece) }
  @painted(@piece_at(x, y), spaces(@inside))
}

// A square's top left corner in an even row, and its left edge in an odd one.
pub spec fn Arrangement.narrow(self, x: Int, row: Int) -> [u8] {
  y = row / 2
  down = @has_left_line(x, y)
  arms = if row % 2 == 0 {
    (@has_left_line(x, y - 1), down, @has_top_line(x - 1, y), @has_top_line(x, y))
  } else {
    (down, down, false, false)
  }

  junction(arms.0, arms.1, arms.2, arms.3) else @painted(@piece_at(x, y), " ")
}

// A line can't end at a corner, so there's never just one.
spec fn junction(up: Bool, down: Bool, left: Bool, right: Bool) -> [u8]? {
  match (up, down, left, right) {
    (true, true, false, false) => "│"
    (false, false, true, true) => "─"
    (true, false, true, false) => "┘"
    (true, false, false, true) => "└"
    (false, true, true, false) => "┐"
    (false, true, false, true) => "┌"
    (true, true, true, false) => "┤"
    (true, true, false, true) => "├"
    (true, false, true, true) => "┴"
    (false, true, true, true) => "┬"
    (true, true, true, true) => "┼"
    else => none
  }
}

pub spec fn Arrangement.label(self, piece: Int) -> [u8] {
  @painted(piece, centered(name(piece), @inside))
}

pub spec fn Arrangement.painted(self, owner: Int?, text: [u8]) -> [u8] {
  if @has_color and owner is some(piece) and piece >= 0 {
    "\u{1b}[38;5;16;48;5;"
      + signed_decimal(pastels[piece % pastels.size])
      + "m"
      + text
      + "\u{1b}[0m"
  } else {
    text
  }
}

pub spec fn centered(text: [u8], width: Int) -> [u8] {
  spare = width - text.size
  spaces(spare / 2) + text + spaces(spare - spare / 2)
}

pub spec fn spaces(count: Int) -> [u8] { repeated_byte(' ', count) }

pub spec fn name(piece: Int) -> [u8] {
  decreases max(piece + 1, 0)
  claim every letter in result { 'A' <= letter <= 'Z' }
  claim result.is_empty() == (piece < 0)

  if piece < 0 { [] } else { name(piece / 26 - 1) + [u8(Int('A') + piece % 26)] }
}

pub spec fn words(way: Orientation) -> [u8] {
  match (way.is_flipped, way.turns) {
    (false, 0) => "not turned"
    (false, 1) => "turned a quarter clockwise"
    (false, 2) => "turned halfway round"
    (false, _) => "turned a quarter counterclockwise"
    (true, 0) => "flipped left to right"
    (true, 1) => "flipped left to right, then turned a quarter clockwise"
    (true, 2) => "flipped left to right, then turned halfway round"
    (true, _) => "flipped left to right, then turned a quarter counterclockwise"
  }
}

// The rest says that someone who reads such a page gets the cut back.

// In each picture, a place has a piece's name just if that piece has a square there.
pub proof fn shows_each_piece(cut: Cut, style: Style, piece: Int, at: Place) {
  require 0 <= piece < cut.pieces.size
  claim (before(cut, style).piece_at(at.x, at.y) == piece)
    == places(cut.pieces[piece].squares).has(at)
  claim (after(cut, style).piece_at(at.x, at.y) == piece)
    == cut.pieces[piece].moved_places().has(at)

  the_only_one_is_last(before(cut, style).pieces, piece, at)
  the_only_one_is_last(after(cut, style).pieces, piece, at)
}

proof fn the_only_one_is_last(pieces: [List<Place>], piece: Int, at: Place) {
  require 0 <= piece < pieces.size, layers(pieces, at) <= 1
  claim (last_with(pieces, at.x, at.y) == piece) == pieces[piece].has(at)
}

// No two pieces have the same name.
pub proof fn names_differ(a: Int, b: Int) {
  require -1 <= a < b
  decreases b + 1
  claim name(a) != name(b) and name(a).size <= name(b).size

  if a >= 0 and a / 26 < b / 26 { names_differ(a / 26 - 1, b / 26 - 1) }
}

// Every name fits its square, so the columns line up.
pub proof fn names_fit(cut: Cut, style: Style, piece: Int) {
  require 0 <= piece < cut.pieces.size

  spec inside = before(cut, style).inside
  claim centered(name(piece), inside).size == inside == after(cut, style).inside

  if piece < cut.pieces.size - 1 { names_differ(piece, cut.pieces.size - 1) }
}

// A picture is only wider than the page if no size of square that has room for the names would fit.
pub proof fn fits_if_it_can(cut: Cut, style: Style, inside: Int) {
  require inside >= 1, inside >= name(cut.pieces.size - 1).size, both_fit(cut, inside, style)
  claim columns_needed(cut, style) <= style.columns
}

// A move orients a piece as its words say: it mirrors it first, and then turns it clockwise.
pub proof fn words_give_the_move(way: Orientation, at: Place) {
  spec mirrored = if way.is_flipped { Place { x: -at.x, y: at.y } } else { at }
  claim way.carry(at) == turned_clockwise(mirrored, way.turns)
}

// With each quarter turn, what was to the right goes below, and what was below goes to the left.
spec fn turned_clockwise(at: Place, quarters: Int) -> Place {
  if quarters <= 0 { at } else { turned_clockwise(Place { x: -at.y, y: at.x }, quarters - 1) }
}
