import random
import ./helpers { piece_of, shape_of }

// Cuts a shape into itself, with a piece for each list of squares.
fn cut_of(shape: Shape, pieces: [List<(Int, Int)>]) -> Cut {
  puzzle = cut.Puzzle { first: shape, second: shape, min_size: 1, is_one_sided: false }
  Cut.of(puzzle, pieces.map(squares => piece_of(squares))) else panic("the cut is valid")
}

fn spans(lines: [Line], step: Step, direction: Direction) -> List<(Mm, Mm, Mm)> {
  lines
    .filter(line => line.step == step and line.direction == direction)
    .map(line => (line.level, line.from, line.to))
}

test "a line that pieces share is cut once, and runs on from one pair to the next" {
  block = cut_of(shape_of("##/##"), [[(0, 0), (1, 0)], [(0, 1)], [(1, 1)]])
  lines = piece_lines(block, 10)
  expect lines.size == 6
  expect spans(lines, :between_pieces, :across) == [(10, 0, 20)]
  expect spans(lines, :between_pieces, :down) == [(10, 10, 20)]
  expect spans(lines, :outline, :across) == [(0, 0, 20), (20, 0, 20)]
}

test "the play widens a tray's opening, and shrinks its loose bit" {
  lines = tray_lines(shape_of("###/#.#/###"), Sizes { square: 12.5, play: 0.25 })
  expect lines.size == 12
  for direction in Direction.all {
    expect spans(lines, :round_hole, direction) == [(12.75, 12.75, 24.75), (24.75, 12.75, 24.75)]
    expect spans(lines, :outline, direction) == [(-0.25, -0.25, 37.75), (37.75, -0.25, 37.75)]
    expect spans(lines, :rectangle, direction) == [(-12.5, -12.5, 50), (50, -12.5, 50)]
  }
}

test "squares that meet at a corner make one opening, or share their lines if there's no play" {
  corners = shape_of("#./.#")
  expect spans(tray_lines(corners, Sizes { square: 10, play: 1 }), :outline, :across)
    == [(-1, -1, 11), (9, 11, 21), (11, -1, 9), (21, 9, 21)]
  expect spans(tray_lines(corners, Sizes { square: 10, play: 0 }), :outline, :across)
    == [(0, 0, 10), (10, 0, 20), (20, 10, 20)]
}

test "an island is cut before the hole around it comes loose" {
  lines = tray_lines(shape_of("#####/#...#/#.#.#/#...#/#####"), Sizes { square: 10, play: 0 })
  expect lines[..8].all(line => line.step == :round_hole)
  expect lines[7] == Line { step: :round_hole, direction: :down, level: 40, from: 10, to: 40 }
}

// The model paints a part a millimetre at a time, and has a line wherever the paint changes.
type Paint = piece(Int) | hole | gap | off_the_tray

fn step_between(a: Paint, b: Paint) -> Step? {
  match (a, b) {
    _ if a == b => none
    (:piece(_), :piece(_)) => :between_pieces
    (:hole, _) | (_, :hole) => :round_hole
    (:piece(_), _) | (_, :piece(_)) => :outline
    else => :rectangle
  }
}

fn model_lines(shape: Shape, side: Int, paint: fn(Int, Int) -> Paint) -> List<Line> {
  var lines = List<Line>()
  (low, high) = (-side, (max(shape.width, shape.height) + 1) * side)
  for direction in Direction.all {
    for level in low..=high {
      steps = List.filled_by(high - low, i => match direction {
        :across => step_between(paint(low + i, level - 1), paint(low + i, level))
        :down => step_between(paint(level - 1, low + i), paint(level, low + i))
      })

      var from = Mm(low)
      for run in steps.chunks_by(step => step) {
        to = from + Mm(run.size)
        if run[0] is some(step) {
          lines.push(Line { step, direction, level: Mm(level), from, to })
        }

        from = to
      }
    }
  }

  lines.sorted_by(line => Int(line.step))
}

fn paint_at(pieces: [List<Square>], holes: Holes, side: Int, play: Int, x: Int, y: Int) -> Paint {
  under = pieces.find_where(squares => squares.any(square => {
    -play <= x - square.x * side < side + play and -play <= y - square.y * side < side + play
  }))

  if under is some(piece) { return :piece(piece) }
  if holes.has(Square { x: x.floor_div(side), y: y.floor_div(side) }) { :hole } else { :gap }
}

type Area = Int where 1 <= it <= 20
type SmallSide = Int where 2 <= it <= 5

// Random squares from a box of 5 by 5, so that there are holes and corners that touch.
fn ragged_shape(edit rng: random.Rng, area: Area) -> Shape {
  Shape.of(rng.sample(List.filled_by(25, i => Square { x: i % 5, y: i / 5 }), area))
}

test "a tray's lines are those of the model" (seed: Int, area: Area, side: SmallSide) {
  var rng = random.new(seed)
  shape = ragged_shape(edit rng, area)
  (holes, play) = (Holes.of(shape), rng.below((side + 1) / 2))
  expect tray_lines(shape, Sizes { square: Mm(side), play: Mm(play) })
    == model_lines(shape, side, (x, y) => {
      if -side <= x < (shape.width + 1) * side and -side <= y < (shape.height + 1) * side {
        paint_at([shape.squares], holes, side, play, x, y)
      } else {
        :off_the_tray
      }
    })
}

test "the pieces' lines are those of the model" (seed: Int, area: Area, side: SmallSide) {
  var rng = random.new(seed)
  shape = ragged_shape(edit rng, area)
  var pieces = List<List<Square>>()
  for square in shape.squares {
    beside = pieces.find_where(piece => piece.any(other => cut.is_beside(square, other)))
    if beside is some(at) and rng.chance(0.7) {
      pieces[at].push(square)
    } else {
      pieces.push([square])
    }
  }

  holes = Holes.of(shape)
  made = cut_of(shape, pieces.map(piece => piece.map(square => (square.x, square.y))))
  expect piece_lines(made, Mm(side)) == model_lines(shape, side, (x, y) => {
    if 0 <= x < shape.width * side and 0 <= y < shape.height * side {
      paint_at(pieces, holes, side, 0, x, y)
    } else {
      :gap
    }
  })
}
