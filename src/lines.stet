// The lines that a laser follows to cut the pieces, a tray, or the one inside the other. They're
// measured from the top left corner of the silhouette's box.
part proofs/lines

import ./cut { Cut, layers }
import ./holes { Holes }
import ./shape { Place, Shape, Square, places }
import ./sizes { Mm, SideLength, Sizes }
import ./wood {
  Stretch, borders, borders_tray, cover, cut_out_nest, is_in_tray, is_inside, spare_pieces_and_tray,
  cut_out_pieces, cut_out_tray, passes, place_at, run_forward,
}

// The lines are cut stage by stage. The first three kinds share one, since a loop of any of them
// can have the others inside it.
pub table Step    | stage: Int {
  between_pieces  | 0
  round_loose_bit | 0
  round_hole      | 0
  outline         | 1
  opening         | 2
  rectangle       | 3
}

// Whose outline it is decides the step of its holes, and of the rest.
table Rim    | round_holes: Step | rest: Step {
  silhouette | :round_hole       | :outline
  opening    | :round_loose_bit  | :opening
}

pub type Direction = across | down

// A line across is at y = `level`, and runs from one x to a greater one. A line down swaps x and y.
pub data Line { step: Step, direction: Direction, level: Mm, from: Mm, to: Mm }

// A square, as it's seen by the lines in one direction.
data Cell { direction: Direction, along: Int, level: Int }

pub fn piece_lines(cut: Cut, side: SideLength) -> List<Line> {
  claim cut_out_pieces(result, cut, side) by { seams_and_outline(cut, side.units) }

  edge = outline(cut.puzzle.first, Sizes { square: side, play: 0 }, :silhouette)
  in_runs(seams(cut, side) + edge)
}

pub fn tray_lines(shape: Shape, sizes: Sizes) -> List<Line> {
  claim cut_out_tray(result, shape, sizes)

  in_runs(outline(shape, sizes, :opening) + rectangle(shape, sizes.square))
}

// The pieces lie in the first tray's opening. With no play they fill it, so their lines cut it too.
pub fn nested_lines(cut: Cut, sizes: Sizes) -> List<Line> {
  claim cut_out_nest(result, cut, sizes) by {
    pieces_in_the_opening(cut, sizes.square.units, sizes.play.units)
  }

  claim spare_pieces_and_tray(result, cut, sizes)

  (shape, side) = (cut.puzzle.first, sizes.square)
  tray = if sizes.play == 0 { rectangle(shape, side) } else { tray_lines(shape, sizes) }
  in_runs(piece_lines(cut, side) + tray)
}

fn cells_of(shape: Shape) -> List<Cell> {
  claim every cell in result {
    has_cell(shape.squares, cell.direction, cell.along, cell.level)
  }

  claim every direction: Direction {
    every place: Place {
      count_at(result, direction, place) == Int(places(shape.squares).has(place))
    }
  }

  shape.squares.map(square => Cell { direction: :across, along: square.x, level: square.y })
    + shape.squares.map(square => Cell { direction: :down, along: square.y, level: square.x })
}

fn Cell.neighbor(self, along: Int, level: Int) -> Square {
  match @direction {
    :across => Square { x: @along + along, y: @level + level }
    :down => Square { x: @level + level, y: @along + along }
  }
}

// Each square has the seams on its top and its left. Its neighbors have the others.
fn seams(cut: Cut, side: SideLength) -> List<Line> {
  claim run_forward(result)
  claim every stretch: Stretch {
    passes(result, stretch) == Int(is_on_seam(cut, side.units, stretch))
  }

  cells = cells_of(cut.puzzle.first)
  var lines = List<Line>()
  for at, cell in cells {
    invariant every stretch: Stretch {
      passes(lines, stretch)
        == if is_on_seam(cut, side.units, stretch) {
          count_at(cells[..at], stretch.direction, square_under(stretch.after(), side.units))
        } else {
          0
        }
    }

    lines += seam(cut, side, cell)
  }

  lines
}

fn seam(cut: Cut, side: SideLength, cell: Cell) -> List<Line> {
  proved require has_cell(cut.puzzle.first.squares, cell.direction, cell.along, cell.level)
  claim run_forward(result)
  claim every stretch: Stretch {
    passes(result, stretch) == Int(
      is_on_seam(cut, side.units, stretch)
        and cell.is_at(stretch.direction, square_under(stretch.after(), side.units))
    )
  } by {
    reaches(stretch.along, side.units, 0, cell.along)
    reaches(stretch.level, side.units, 0, cell.level)
    reaches(stretch.level - 1, side.units, 0, cell.level)
    one_step(stretch.level, side.units, 0)
  }

  (own, beyond) = (cell.neighbor(0, 0), cell.neighbor(0, -1))
  are_apart = cut.pieces.any(piece => piece.squares.has(beyond) != piece.squares.has(own))
  prove are_apart == are_parted(cut, beyond.place(), own.place())
  if not (are_apart and cut.puzzle.first.squares.has(beyond)) { return [] }
  [
    Line {
      step: :between_pieces,
      direction: cell.direction,
      level: side * cell.level,
      from: side * cell.along,
      to: side * (cell.along + 1),
    },
  ]
}

// The edge of the silhouette, once each square has grown by the play.
fn outline(shape: Shape, sizes: Sizes, rim: Rim) -> List<Line> {
  claim run_forward(result)
  claim every stretch: Stretch {
    passes(result, stretch)
      == Int(borders(shape.squares, sizes.square.units, sizes.play.units, stretch))
  }

  spec side = sizes.square.units
  spec play = sizes.play.units
  (holes, cells) = (Holes.of(shape), cells_of(shape))
  var lines = List<Line>()
  for at, cell in cells {
    invariant every stretch: Stretch {
      passes(lines, stretch)
        == if borders(shape.squares, side, play, stretch) {
          count_at(cells[..at], stretch.direction, maker(shape.squares, side, play, stretch))
        } else {
          0
        }
    }

    proof sides_are_made_once(shape.squares, side, play, cell)
    lines += bare_side(shape, holes, sizes, rim, cell, -1)
      + bare_side(shape, holes, sizes, rim, cell, 1)
  }

  proof borders_have_a_maker(shape.squares, side, play)
  lines
}

// What's left of one side of a grown square: its top or left if `outward` is -1, and otherwise its
// bottom or right. A square across the corner covers one end of it. Where it overlaps the side of
// the square before, that square has the overlap.
fn bare_side(
  shape: Shape,
  holes: Holes,
  sizes: Sizes,
  rim: Rim,
  cell: Cell,
  outward: Int,
) -> List<Line> {
  claim run_forward(result)
  claim every stretch: Stretch {
    passes(result, stretch) == Int(
      is_on_side(shape.squares, sizes.square.units, sizes.play.units, cell, outward, stretch)
    )
  }

  beyond = cell.neighbor(0, outward)
  if shape.squares.has(beyond) { return [] }

  (side, play) = (sizes.square, sizes.play)
  starts_late =
    shape.squares.has(cell.neighbor(-1, outward)) or shape.squares.has(cell.neighbor(-1, 0))
  ends_early = shape.squares.has(cell.neighbor(1, outward))
  [
    Line {
      step: if holes.has(beyond) { rim.round_holes } else { rim.rest },
      direction: cell.direction,
      level: if outward < 0 { side * cell.level - play } else { side * (cell.level + 1) + play },
      from: side * cell.along + if starts_late { play } else { -play },
      to: side * (cell.along + 1) + if ends_early { -play } else { play },
    },
  ]
}

fn rectangle(shape: Shape, side: SideLength) -> List<Line> {
  claim run_forward(result)
  claim every stretch: Stretch {
    passes(result, stretch) == Int(borders_tray(shape, side.units, stretch))
  }

  (right, bottom) = (side * (shape.width + 1), side * (shape.height + 1))
  [
    Line { step: :rectangle, direction: :across, level: -side, from: -side, to: right },
    Line { step: :rectangle, direction: :across, level: bottom, from: -side, to: right },
    Line { step: :rectangle, direction: :down, level: -side, from: -side, to: bottom },
    Line { step: :rectangle, direction: :down, level: right, from: -side, to: bottom },
  ]
}

// Puts the lines in the order of cutting, and makes each straight run one line. No line is cut in
// loose wood. In the first stage, the wood to a line's right is still held, as no line down has
// been cut there. A later line runs beside the wood outside its outline, which only a later stage
// frees.
fn in_runs(lines: [Line]) -> List<Line> {
  proved require run_forward(lines)
  claim run_forward(result)
  claim every stretch: Stretch { passes(result, stretch) == passes(lines, stretch) }

  in_order = lines.sorted_by(line => (line.step.stage, Int(line.direction), line.level, line.from))
  var runs = List<Line>()
  for at, line in in_order {
    invariant run_forward(runs)
    invariant every stretch: Stretch { passes(runs, stretch) == passes(in_order[..at], stretch) }

    if runs.last() is some(run) and run.leads_into(line) {
      runs[runs.size - 1].to = line.to
    } else {
      runs.push(line)
    }
  }

  runs
}

fn Line.leads_into(self, next: Line) -> Bool {
  @step == next.step and @direction == next.direction and @level == next.level and @to == next.from
}
