// The lines that a laser follows to cut the pieces or a tray, measured from the top left corner of
// the silhouette's box.
import ./cut { Cut, Piece }
import ./holes { Holes }
import ./shape { Shape, Square }
import ./sizes { Mm, Side, Sizes }

// These are in the order of cutting, so that nothing drops out too soon.
pub type Step = between_pieces | round_hole | outline | rectangle

pub type Direction = across | down

// A line across is at y = `level`, and runs from one x to a greater one. A line down swaps x and y.
pub data Line { step: Step, direction: Direction, level: Mm, from: Mm, to: Mm }

// A square, as it's seen by the lines in one direction.
data Cell { direction: Direction, along: Int, level: Int }

pub fn piece_lines(cut: Cut, side: Side) -> List<Line> {
  shape = cut.puzzle.first
  seams = cells_of(shape).flat_map(cell => seam(cut.pieces, cell, side))
  in_runs(seams + outline(shape, Sizes { square: side, play: 0 }))
}

pub fn tray_lines(shape: Shape, sizes: Sizes) -> List<Line> {
  in_runs(outline(shape, sizes) + rectangle(shape, sizes.square))
}

fn cells_of(shape: Shape) -> List<Cell> {
  shape.squares.map(square => Cell { direction: :across, along: square.x, level: square.y })
    + shape.squares.map(square => Cell { direction: :down, along: square.y, level: square.x })
}

fn Cell.neighbor(self, along: Int, level: Int) -> Square {
  match @direction {
    :across => Square { x: @along + along, y: @level + level }
    :down => Square { x: @level + level, y: @along + along }
  }
}

// The cell's top or left side, if another piece lies beyond it. The other sides are left to the
// neighbors, so that none is cut twice.
fn seam(pieces: [Piece], cell: Cell, side: Side) -> List<Line> {
  other = owner(pieces, cell.neighbor(0, -1))
  if other is none or other == owner(pieces, cell.neighbor(0, 0)) { return [] }
  [
    Line {
      step: :between_pieces,
      direction: cell.direction,
      level: side * cell.level,
      from: side * cell.along,
      to: side * (cell.along + 1),
    },
  ]
}

fn owner(pieces: [Piece], square: Square) -> Int? {
  pieces.find_where(piece => piece.squares.has(square))
}

// The edge of the silhouette, once each square has grown by the play.
fn outline(shape: Shape, sizes: Sizes) -> List<Line> {
  holes = Holes.of(shape)
  cells_of(shape).flat_map(cell => {
    bare_side(shape, holes, sizes, cell, -1) + bare_side(shape, holes, sizes, cell, 1)
  })
}

// What's left of one side of a grown square: its top or left if `outward` is -1, and otherwise its
// bottom or right. A square across the corner covers one end of it. Where it overlaps the side of
// the square before, that square has the overlap.
fn bare_side(shape: Shape, holes: Holes, sizes: Sizes, cell: Cell, outward: Int) -> List<Line> {
  beyond = cell.neighbor(0, outward)
  if shape.squares.has(beyond) { return [] }

  (side, play) = (sizes.square, sizes.play)
  starts_late =
    shape.squares.has(cell.neighbor(-1, outward)) or shape.squares.has(cell.neighbor(-1, 0))
  ends_early = shape.squares.has(cell.neighbor(1, outward))
  [
    Line {
      step: if holes.has(beyond) { :round_hole } else { :outline },
      direction: cell.direction,
      level: if outward < 0 { side * cell.level - play } else { side * (cell.level + 1) + play },
      from: side * cell.along + if starts_late { play } else { -play },
      to: side * (cell.along + 1) + if ends_early { -play } else { play },
    },
  ]
}

fn rectangle(shape: Shape, side: Side) -> List<Line> {
  (right, bottom) = (side * (shape.width + 1), side * (shape.height + 1))
  [
    Line { step: :rectangle, direction: :across, level: -side, from: -side, to: right },
    Line { step: :rectangle, direction: :across, level: bottom, from: -side, to: right },
    Line { step: :rectangle, direction: :down, level: -side, from: -side, to: bottom },
    Line { step: :rectangle, direction: :down, level: right, from: -side, to: bottom },
  ]
}

// Puts the lines in the order of cutting, and makes each straight run one line. A loop's last line
// is its rightmost, so an island in a hole is cut before the hole comes loose.
fn in_runs(lines: [Line]) -> List<Line> {
  var runs = List<Line>()
  for line in lines.sorted_by(one => (Int(one.step), Int(one.direction), one.level, one.from)) {
    if runs.last() is some(run) and run.leads_into(line) {
      runs[runs.size - 1].to = line.to
    } else {
      runs.push(line)
    }
  }

  runs
}

fn Line.leads_into(self, next: Line) -> Bool {
  @step == next.step and @direction == next.direction and @level == next.level and @to == next.from
}
