// A slow model of lines.stet, which shares no code with it. It paints a part a millimetre at a
// time, and has a line wherever the paint changes.
import ./cut { Piece }
import ./holes { Holes }
import ./lines { Direction, Line, Step }
import ./shape { Shape, Square }
import ./sizes { Mm }

// Scrap is what's in a tray's opening and isn't a piece.
type Paint = piece(Int) | scrap | scrap_in_hole | hole | gap | off_the_tray

// A part has some pieces or none, and has a tray if it's given the play.
pub fn model_part(shape: Shape, pieces: [Piece], side: Int, tray_play: Int?) -> List<Line> {
  holes = Holes.of(shape)
  model_lines(shape, side, (x, y) => {
    if not (-side <= x < (shape.width + 1) * side and -side <= y < (shape.height + 1) * side) {
      return if tray_play is none { :gap } else { :off_the_tray }
    }

    under =
      pieces.find_where(piece => piece.squares.any(square => lies_over(square, side, 0, x, y)))
    if under is some(piece) { return :piece(piece) }
    is_in_hole = holes.has(Square { x: x.floor_div(side), y: y.floor_div(side) })
    if tray_play is some(play)
        and shape.squares.any(square => lies_over(square, side, play, x, y)) {
      return if is_in_hole { :scrap_in_hole } else { :scrap }
    }

    if is_in_hole { :hole } else { :gap }
  })
}

fn step_between(a: Paint, b: Paint) -> Step? {
  match (a, b) {
    _ if a == b => none
    (:piece(_), :piece(_)) => :between_pieces
    (:piece(_), :hole | :scrap_in_hole) | (:hole | :scrap_in_hole, :piece(_)) => :round_hole
    (:piece(_), _) | (_, :piece(_)) => :outline
    (:hole, _) | (_, :hole) => :round_loose_bit
    (:off_the_tray, _) | (_, :off_the_tray) => :rectangle
    (:gap, _) | (_, :gap) => :opening
    else => none
  }
}

fn model_lines(shape: Shape, side: Int, paint: fn(Int, Int) -> Paint) -> List<Line> {
  var lines = List<Line>()
  (low, high) = (-side, (max(shape.width, shape.height) + 1) * side)
  for direction in Direction.all {
    for level in low..=high {
      steps = List.filled_by(high - low, i => match direction {
        :across => step_between(paint(low + i, level - 1), paint(low + i, level))
        :down => step_between(paint(level - 1, low + i), paint(level, low + i))
      })

      var from = Mm(low)
      for run in steps.chunks_by(step => step) {
        to = from + Mm(run.size)
        if run[0] is some(step) {
          lines.push(Line { step, direction, level: Mm(level), from, to })
        }

        from = to
      }
    }
  }

  rest: List<Step> = [:outline, :opening, :rectangle]
  lines.filter(line => not rest.has(line.step))
    + rest.flat_map(step => lines.filter(line => line.step == step))
}

fn lies_over(square: Square, side: Int, play: Int, x: Int, y: Int) -> Bool {
  -play <= x - square.x * side < side + play and -play <= y - square.y * side < side + play
}
