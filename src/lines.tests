import random
import ./cut { Piece }
import ./helpers { piece_of, shape_of }

// Cuts a shape into itself, with a piece for each list of squares.
fn cut_of(shape: Shape, pieces: [List<(Int, Int)>]) -> Cut {
  puzzle = cut.Puzzle { first: shape, second: shape, min_size: 1, is_one_sided: false }
  Cut.of(puzzle, pieces.map(squares => piece_of(squares))) else panic("the cut is valid")
}

fn spans(lines: [Line], step: Step, direction: Direction) -> List<(Mm, Mm, Mm)> {
  lines
    .filter(line => line.step == step and line.direction == direction)
    .map(line => (line.level, line.from, line.to))
}

test "a line that pieces share is cut once, and runs on from one pair to the next" {
  block = cut_of(shape_of("##/##"), [[(0, 0), (1, 0)], [(0, 1)], [(1, 1)]])
  lines = piece_lines(block, 10)
  expect lines.size == 6
  expect spans(lines, :between_pieces, :across) == [(10, 0, 20)]
  expect spans(lines, :between_pieces, :down) == [(10, 10, 20)]
  expect spans(lines, :outline, :across) == [(0, 0, 20), (20, 0, 20)]
}

test "the play widens a tray's opening, and shrinks its loose bit" {
  lines = tray_lines(shape_of("###/#.#/###"), Sizes { square: 12.5, play: 0.25 })
  expect lines.size == 12
  for direction in Direction.all {
    expect spans(lines, :round_loose_bit, direction)
      == [(12.75, 12.75, 24.75), (24.75, 12.75, 24.75)]
    expect spans(lines, :opening, direction) == [(-0.25, -0.25, 37.75), (37.75, -0.25, 37.75)]
    expect spans(lines, :rectangle, direction) == [(-12.5, -12.5, 50), (50, -12.5, 50)]
  }
}

test "squares that meet at a corner make one opening, or share their lines if there's no play" {
  corners = shape_of("#./.#")
  expect spans(tray_lines(corners, Sizes { square: 10, play: 1 }), :opening, :across)
    == [(-1, -1, 11), (9, 11, 21), (11, -1, 9), (21, 9, 21)]
  expect spans(tray_lines(corners, Sizes { square: 10, play: 0 }), :opening, :across)
    == [(0, 0, 10), (10, 0, 20), (20, 10, 20)]
}

test "an island is cut before the hole around it comes loose" {
  lines = tray_lines(shape_of("#####/#...#/#.#.#/#...#/#####"), Sizes { square: 10, play: 0 })
  expect lines[..8].all(line => line.step == :round_loose_bit)
  expect lines[7] == Line { step: :round_loose_bit, direction: :down, level: 40, from: 10, to: 40 }
}

fn halved_ring() -> Cut {
  halves = [[(0, 0), (1, 0), (2, 0), (0, 1)], [(2, 1), (0, 2), (1, 2), (2, 2)]]
  cut_of(shape_of("###/#.#/###"), halves.map(half => copy half[..]))
}

fn levels_across(lines: [Line]) -> List<Mm> {
  lines.filter(line => line.direction == :across).map(line => line.level)
}

test "nested, the inner lines are mixed, and then come silhouette, opening and rectangle" {
  lines = nested_lines(halved_ring(), Sizes { square: 10, play: 0.01 })
  expect lines.size == 22
  expect levels_across(lines) == [10, 10, 10.01, 19.99, 20, 20, 0, 30, -0.01, 30.01, -10, 40]
}

test "nested with no play, a line that the pieces share with the tray is cut once" {
  lines = nested_lines(halved_ring(), Sizes { square: 10, play: 0 })
  expect lines.size == 14
  expect levels_across(lines) == [10, 10, 20, 20, 0, 30, -10, 40]
}

// Cuts the lines in order, and returns those that leave no wood beside some part of them joined to
// the sheet. That also finds a line that closes a loop and then runs on inside it. The sheet is a
// grid of tiles, with a border at each place where a line lies or ends.
fn cut_in_loose_wood(lines: [Line]) -> List<Line> {
  stops = Set.of(lines.flat_map(line => [line.level, line.from, line.to])).keys().sorted()
  var parted = Set<(Tile, Tile)>(), loose = List<Line>()
  for line in lines {
    pairs = tiles_beside(line, stops)
    for (a, b) in pairs { parted.extend([(a, b), (b, a)]) }
    sheet = joined_to_sheet(parted, stops.size)
    if not pairs.all(((a, b)) => sheet.has(a) or sheet.has(b)) { loose.push(line) }
  }

  loose
}

data Tile { x: Int, y: Int }

fn tiles_beside(line: Line, stops: [Mm]) -> List<(Tile, Tile)> {
  level = stops.count(stop => stop < line.level)
  first = stops.count(stop => stop <= line.from)
  List.filled_by(stops.count(stop => line.from <= stop < line.to), i => match line.direction {
    :across => (Tile { x: first + i, y: level }, Tile { x: first + i, y: level + 1 })
    :down => (Tile { x: level, y: first + i }, Tile { x: level + 1, y: first + i })
  })
}

fn joined_to_sheet(parted: Set<(Tile, Tile)>, last: Int) -> Set<Tile> {
  var waiting: List<Tile> = [Tile { x: 0, y: 0 }], joined = Set.of(waiting)
  while waiting.pop() is some(tile) {
    for (right, down) in [(-1, 0), (1, 0), (0, -1), (0, 1)] {
      next = Tile { x: tile.x + right, y: tile.y + down }
      is_on_sheet = 0 <= next.x <= last and 0 <= next.y <= last
      if is_on_sheet and not joined.has(next) and not parted.has((tile, next)) {
        joined.add(next)
        waiting.push(next)
      }
    }
  }

  joined
}

// A period is a gap, and each patch of one letter is a piece.
fn lettered_cut(drawing: Str) -> Cut {
  var letters = Map<(Int, Int), u8>()
  for y, row in drawing.split('/').list() {
    for x, letter in row.bytes {
      if letter != '.' { letters[(x, y)] = letter }
    }
  }

  shape = Shape.of(letters.keys().map(((x, y)) => Square { x, y }))
  var pieces = List<List<(Int, Int)>>()
  while letters.keys().first() is some(start) {
    letter = letters.get(start) else panic("it's a key")
    var piece = List<(Int, Int)>(), waiting: List<(Int, Int)> = [start]
    while waiting.pop() is some((x, y)) {
      if letters.get((x, y)) == letter {
        _ = letters.swap_remove((x, y))
        piece.push((x, y))
        waiting.extend([(x - 1, y), (x + 1, y), (x, y - 1), (x, y + 1)])
      }
    }

    pieces.push(piece)
  }

  cut_of(shape, pieces)
}

test "a piece isn't freed until its own hole is cut" {
  made = lettered_cut("AAAAAA/AABBBA/A.B.BA/AABBBA/AAAAAA")
  expect cut_in_loose_wood(piece_lines(made, 10)) == []
  expect cut_in_loose_wood(nested_lines(made, Sizes { square: 10, play: 0.2 })) == []
}

test "nested, an island is cut to size before the wood round it comes loose" {
  made = lettered_cut("AAAAA/A...A/B.D.C/B...C/BBBCC")
  expect cut_in_loose_wood(nested_lines(made, Sizes { square: 10, play: 0.2 })) == []
}

// The model paints a part a millimetre at a time, and has a line wherever the paint changes.
// Scrap is what's in a tray's opening and isn't a piece.
type Paint = piece(Int) | scrap | scrap_in_hole | hole | gap | off_the_tray

fn step_between(a: Paint, b: Paint) -> Step? {
  match (a, b) {
    _ if a == b => none
    (:piece(_), :piece(_)) => :between_pieces
    (:piece(_), :hole | :scrap_in_hole) | (:hole | :scrap_in_hole, :piece(_)) => :round_hole
    (:piece(_), _) | (_, :piece(_)) => :outline
    (:hole, _) | (_, :hole) => :round_loose_bit
    (:off_the_tray, _) | (_, :off_the_tray) => :rectangle
    (:gap, _) | (_, :gap) => :opening
    else => none
  }
}

fn model_lines(shape: Shape, side: Int, paint: fn(Int, Int) -> Paint) -> List<Line> {
  var lines = List<Line>()
  (low, high) = (-side, (max(shape.width, shape.height) + 1) * side)
  for direction in Direction.all {
    for level in low..=high {
      steps = List.filled_by(high - low, i => match direction {
        :across => step_between(paint(low + i, level - 1), paint(low + i, level))
        :down => step_between(paint(level - 1, low + i), paint(level, low + i))
      })

      var from = Mm(low)
      for run in steps.chunks_by(step => step) {
        to = from + Mm(run.size)
        if run[0] is some(step) {
          lines.push(Line { step, direction, level: Mm(level), from, to })
        }

        from = to
      }
    }
  }

  rest: List<Step> = [:outline, :opening, :rectangle]
  lines.filter(line => not rest.has(line.step))
    + rest.flat_map(step => lines.filter(line => line.step == step))
}

fn lies_over(square: Square, side: Int, play: Int, x: Int, y: Int) -> Bool {
  -play <= x - square.x * side < side + play and -play <= y - square.y * side < side + play
}

// A part has some pieces or none, and has a tray if it's given the play.
fn model_part(shape: Shape, pieces: [Piece], side: Int, tray_play: Int?) -> List<Line> {
  holes = Holes.of(shape)
  model_lines(shape, side, (x, y) => {
    if not (-side <= x < (shape.width + 1) * side and -side <= y < (shape.height + 1) * side) {
      return if tray_play is none { :gap } else { :off_the_tray }
    }

    under =
      pieces.find_where(piece => piece.squares.any(square => lies_over(square, side, 0, x, y)))
    if under is some(piece) { return :piece(piece) }
    is_in_hole = holes.has(Square { x: x.floor_div(side), y: y.floor_div(side) })
    if tray_play is some(play)
        and shape.squares.any(square => lies_over(square, side, play, x, y)) {
      return if is_in_hole { :scrap_in_hole } else { :scrap }
    }

    if is_in_hole { :hole } else { :gap }
  })
}

type Area = Int where 1 <= it <= 20
type SmallSide = Int where 2 <= it <= 5

// Random squares from a box of 5 by 5, so that there are holes and corners that touch.
fn ragged_shape(edit rng: random.Rng, area: Area) -> Shape {
  Shape.of(rng.sample(List.filled_by(25, i => Square { x: i % 5, y: i / 5 }), area))
}

fn ragged_cut(edit rng: random.Rng, area: Area) -> Cut {
  shape = ragged_shape(edit rng, area)
  var pieces = List<List<Square>>()
  for square in shape.squares {
    beside = pieces.find_where(piece => piece.any(other => cut.is_beside(square, other)))
    if beside is some(at) and rng.chance(0.7) {
      pieces[at].push(square)
    } else {
      pieces.push([square])
    }
  }

  cut_of(shape, pieces.map(piece => piece.map(square => (square.x, square.y))))
}

test "a tray's lines are those of the model" (seed: Int, area: Area, side: SmallSide) {
  var rng = random.new(seed)
  shape = ragged_shape(edit rng, area)
  play = rng.below((side + 1) / 2)
  expect tray_lines(shape, Sizes { square: Mm(side), play: Mm(play) })
    == model_part(shape, [], side, play)
}

test "the pieces' lines are those of the model" (seed: Int, area: Area, side: SmallSide) {
  var rng = random.new(seed)
  made = ragged_cut(edit rng, area)
  expect piece_lines(made, Mm(side)) == model_part(made.puzzle.first, made.pieces, side, none)
}

test "nested lines are those of the model" (seed: Int, area: Area, side: SmallSide) {
  var rng = random.new(seed)
  made = ragged_cut(edit rng, area)
  play = rng.below((side + 1) / 2)
  expect nested_lines(made, Sizes { square: Mm(side), play: Mm(play) })
    == model_part(made.puzzle.first, made.pieces, side, play)
}

// Each ring round the middle is a piece or a gap. That puts pieces in pieces, holes in those and
// islands in the holes. A few stray squares then join or break the rings.
fn ringed_cut(edit rng: random.Rng) -> Cut {
  paints: List<Text> = ["A", "B", "."]
  rings = List.filled_by(5, ring => if ring == 4 { "A" } else { paints[rng.below(3)] })
  var rows = List.filled_by(9, y => {
    List.filled_by(9, x => rings[max((x - 4).abs(), (y - 4).abs())])
  })

  for _ in 0..rng.below(12) { rows[rng.below(9)][rng.below(9)] = paints[rng.below(3)] }
  lettered_cut(rows.map(row => row.join("")).join("/"))
}

test "no line is cut in loose wood, whatever lies inside what" (seed: Int) {
  var rng = random.new(seed)
  plays: List<Mm> = [0, 0.2, 4.99]
  for made in [ringed_cut(edit rng), ragged_cut(edit rng, 18)] {
    sizes = Sizes { square: 10, play: plays[rng.below(3)] }
    expect cut_in_loose_wood(piece_lines(made, 10)) == []
    expect cut_in_loose_wood(tray_lines(made.puzzle.first, sizes)) == []
    expect cut_in_loose_wood(nested_lines(made, sizes)) == []
  }
}
