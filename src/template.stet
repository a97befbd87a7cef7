// A page for a laser cutter, with a cut's pieces and a tray for each silhouette.
import markup
import ./cut { Cut, Piece }
import ./draw { name_of }
import ./holes { Holes }
import ./lines { Line, nested_lines, piece_lines, tray_lines }
import ./shape { Shape }
import ./sizes { Mm, SideLength, Sizes, plain, with_commas }
import ./wood { Stretch, cut_out_nest, cut_out_pieces, cut_out_tray, passes, pieces_are_in_the_box }

// This is the page's margin, and the room between two parts.
const spacing: Mm = 5

// The middle of the name's baseline is at x and y.
data Label { name: Text, x: Mm, y: Mm, font_size: Mm }

// Labels and lines are measured from the silhouette's top left corner, which is at x and y on the
// page. The part's box ends at `right` and `bottom`.
data Part { id: Text, x: Mm, y: Mm, right: Mm, bottom: Mm, labels: List<Label>, lines: List<Line> }

pub type Template { parts: List<Part>, width: Mm, height: Mm, loose_bits: Int }

// If it's nested, the pieces are cut out of the first tray's opening.
pub fn Template.of(cut: Cut, sizes: Sizes, is_nested: Bool = false) -> Template {
  claim result.cuts_out(cut, sizes, is_nested)
  claim every stretch: Stretch { result.passes(stretch) <= 1 }

  var parts = List<Part>()
  first = if is_nested {
    nested_part(cut, sizes)
  } else {
    parts.push(pieces_part(cut, sizes.square))
    tray_part("first-tray", cut.puzzle.first, sizes, parts[0].right + spacing)
  }

  second = tray_part("second-tray", cut.puzzle.second, sizes, first.right + spacing)
  Template {
    width: second.right + spacing,
    height: max(first.bottom, second.bottom) + spacing,
    parts: parts + [first, second],
    loose_bits: Holes.of(cut.puzzle.first).count + Holes.of(cut.puzzle.second).count,
  }
}

pub spec fn Template.cuts_out(self, cut: Cut, sizes: Sizes, is_nested: Bool) -> Bool {
  if is_nested {
    return @parts.size == 2
      and cut_out_nest(@parts[0].lines, cut, sizes)
      and cut_out_tray(@parts[1].lines, cut.puzzle.second, sizes)
  }

  @parts.size == 3
    and cut_out_pieces(@parts[0].lines, cut, sizes.square)
    and cut_out_tray(@parts[1].lines, cut.puzzle.first, sizes)
    and cut_out_tray(@parts[2].lines, cut.puzzle.second, sizes)
}

// How often the laser goes over a stretch of the page, for all the parts.
pub spec fn Template.passes(self, stretch: Stretch) -> Int {
  @parts.sum(part => passes(part.lines, part.own(stretch)))
}

// A stretch of the page, as the part measures it.
spec fn Part.own(self, stretch: Stretch) -> Stretch {
  (along, level) = if stretch.direction == :across { (@x, @y) } else { (@y, @x) }
  Stretch { ..stretch, level: stretch.level - level.units, along: stretch.along - along.units }
}

// It cuts nothing twice, and nothing beyond this edge of the page or its own right edge.
spec fn Part.keeps_to_its_box(self, left: Mm) -> Bool {
  every stretch: Stretch {
    passes(@lines, @own(stretch)) <= Int(left.units <= stretch.after().x <= @right.units)
  }
}

fn pieces_part(cut: Cut, side: SideLength) -> Part {
  claim cut_out_pieces(result.lines, cut, side) and result.keeps_to_its_box(spacing)

  proof pieces_are_in_the_box(cut, side.units)
  Part {
    id: "pieces",
    x: spacing,
    y: spacing,
    right: spacing + side * cut.puzzle.first.width,
    bottom: spacing + side * cut.puzzle.first.height,
    labels: labels_of(cut, side),
    lines: piece_lines(cut, side),
  }
}

fn tray_part(take id: Text, shape: Shape, sizes: Sizes, left: Mm) -> Part {
  claim cut_out_tray(result.lines, shape, sizes) and result.keeps_to_its_box(left)

  Part { ..blank_tray(id, shape, sizes.square, left), lines: tray_lines(shape, sizes) }
}

fn nested_part(cut: Cut, sizes: Sizes) -> Part {
  claim cut_out_nest(result.lines, cut, sizes) and result.keeps_to_its_box(spacing)

  proof pieces_are_in_the_box(cut, sizes.square.units)
  Part {
    ..blank_tray("first-tray", cut.puzzle.first, sizes.square, spacing),
    labels: labels_of(cut, sizes.square),
    lines: nested_lines(cut, sizes),
  }
}

fn blank_tray(take id: Text, shape: Shape, side: SideLength, left: Mm) -> Part {
  Part {
    id,
    x: left + side,
    y: spacing + side,
    right: left + side * (shape.width + 2),
    bottom: spacing + side * (shape.height + 2),
    labels: [],
    lines: [],
  }
}

fn labels_of(cut: Cut, side: SideLength) -> List<Label> {
  List.filled_by(cut.pieces.size, at => label(name_of(at), cut.pieces[at], side))
}

// The name fits its square in any font whose capitals are no wider than the font's size. Capitals
// are about two thirds of that high, so a baseline one third below the middle centers them.
fn label(take name: Text, piece: Piece, side: SideLength) -> Label {
  first = piece.squares.min_by(square => (square.y, square.x)) else panic("a piece has a square")
  (middle, font_size) = (side.div(2, :down), side.div(name.size + 1, :down))
  Label {
    name,
    x: side * first.x + middle,
    y: side * first.y + middle + font_size.div(3, :down),
    font_size,
  }
}

// As in "420 by 130 mm, with 2,891.6 mm to cut and 1 loose bit".
pub fn Template.summary(self) -> Text {
  length = @parts.sum(part => part.lines.sum(line => line.to - line.from))
  bits = if @loose_bits == 0 {
    ""
  } else {
    " and {@loose_bits.with_noun("loose bit", "loose bits")}"
  }

  "{with_commas(@width)} by {with_commas(@height)} mm, with {with_commas(length)} mm to cut{bits}"
}

// One unit is a millimetre. Each element has its own colors and its place on the page, so a cutter
// needn't know about transforms or inherited styles.
pub fn Template.svg(self) -> Text {
  (width, height) = (plain(@width), plain(@height))
  groups = @parts.map(part => part.group())
  page: Html = """
    <svg xmlns="http://www.w3.org/2000/svg" width="{width}mm" height="{height}mm" viewBox="0 0 {width} {height}">
    {groups}</svg>

    """
  page.xml()
}

fn Part.group(self) -> Html {
  labels = @labels.map(label => @text_element(label))
  lines = @lines.map(line => @line_element(line))
  "<g id=\"{@id}\">\n{labels}{lines}</g>\n"
}

fn Part.text_element(self, label: Label) -> Html {
  (x, y, size) = (plain(@x + label.x), plain(@y + label.y), plain(label.font_size))
  """
    <text x="{x}" y="{y}" font-size="{size}" font-family="sans-serif" text-anchor="middle" fill="#0000ff">{label.name}</text>

    """
}

fn Part.line_element(self, line: Line) -> Html {
  (x1, y1, x2, y2) = match line.direction {
    :across => (@x + line.from, @y + line.level, @x + line.to, @y + line.level)
    :down => (@x + line.level, @y + line.from, @x + line.level, @y + line.to)
  }

  """
    <line x1="{plain(x1)}" y1="{plain(y1)}" x2="{plain(x2)}" y2="{plain(y2)}" stroke="#ff0000" stroke-width="0.01" fill="none"/>

    """
}
