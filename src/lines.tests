import random
import ./helpers { shape_of }
import ./loose_wood { cut_in_loose_wood }
import ./painting { model_part }
import ./sample_cuts { lettered_cut, ragged_cut, ragged_shape, ringed_cut }

fn spans(lines: [Line], step: Step, direction: Direction) -> List<(Mm, Mm, Mm)> {
  lines
    .filter(line => line.step == step and line.direction == direction)
    .map(line => (line.level, line.from, line.to))
}

test "a line that pieces share is cut once, and runs on from one pair to the next" {
  lines = piece_lines(lettered_cut("AA/BC"), 10)
  expect lines.size == 6
  expect spans(lines, :between_pieces, :across) == [(10, 0, 20)]
  expect spans(lines, :between_pieces, :down) == [(10, 10, 20)]
  expect spans(lines, :outline, :across) == [(0, 0, 20), (20, 0, 20)]
}

test "the play widens a tray's opening, and shrinks its loose bit" {
  lines = tray_lines(shape_of("###/#.#/###"), Sizes { square: 12.5, play: 0.25 })
  expect lines.size == 12
  for direction in Direction.all {
    expect spans(lines, :round_loose_bit, direction)
      == [(12.75, 12.75, 24.75), (24.75, 12.75, 24.75)]
    expect spans(lines, :opening, direction) == [(-0.25, -0.25, 37.75), (37.75, -0.25, 37.75)]
    expect spans(lines, :rectangle, direction) == [(-12.5, -12.5, 50), (50, -12.5, 50)]
  }
}

test "squares that meet at a corner make one opening, or share their lines if there's no play" {
  corners = shape_of("#./.#")
  expect spans(tray_lines(corners, Sizes { square: 10, play: 1 }), :opening, :across)
    == [(-1, -1, 11), (9, 11, 21), (11, -1, 9), (21, 9, 21)]
  expect spans(tray_lines(corners, Sizes { square: 10, play: 0 }), :opening, :across)
    == [(0, 0, 10), (10, 0, 20), (20, 10, 20)]
}

fn levels_across(lines: [Line]) -> List<Mm> {
  lines.filter(line => line.direction == :across).map(line => line.level)
}

test "nested, the inner lines are mixed, and then come silhouette, opening and rectangle" {
  lines = nested_lines(lettered_cut("AAA/A.B/BBB"), Sizes { square: 10, play: 0.01 })
  expect lines.size == 22
  expect levels_across(lines) == [10, 10, 10.01, 19.99, 20, 20, 0, 30, -0.01, 30.01, -10, 40]
}

test "nested with no play, a line that the pieces share with the tray is cut once" {
  lines = nested_lines(lettered_cut("AAA/A.B/BBB"), Sizes { square: 10, play: 0 })
  expect lines.size == 14
  expect levels_across(lines) == [10, 10, 20, 20, 0, 30, -10, 40]
}

test "an island is cut before the hole around it comes loose" {
  moat = shape_of("#####/#...#/#.#.#/#...#/#####")
  lines = tray_lines(moat, Sizes { square: 10, play: 0 })
  expect cut_in_loose_wood(lines) == []
  expect lines[..8].all(line => line.step == :round_loose_bit)
  expect lines == model_part(moat, [], 10, 0)
}

test "a piece isn't freed until its own hole is cut" {
  made = lettered_cut("AAAAAA/AABBBA/A.B.BA/AABBBA/AAAAAA")
  expect cut_in_loose_wood(piece_lines(made, 10)) == []
  expect cut_in_loose_wood(nested_lines(made, Sizes { square: 10, play: 0.2 })) == []
}

test "nested, an island is cut to size before the wood round it comes loose" {
  made = lettered_cut("AAAAA/A...A/B.D.C/B...C/BBBCC")
  expect cut_in_loose_wood(nested_lines(made, Sizes { square: 10, play: 0.2 })) == []
}

test "no line is cut in loose wood, whatever lies inside what" (seed: Int) {
  var rng = random.new(seed)
  plays: List<Mm> = [0, 0.2, 4.99]
  for made in [ringed_cut(edit rng), ragged_cut(edit rng, 18)] {
    sizes = Sizes { square: 10, play: plays[rng.below(3)] }
    expect cut_in_loose_wood(piece_lines(made, 10)) == []
    expect cut_in_loose_wood(tray_lines(made.puzzle.first, sizes)) == []
    expect cut_in_loose_wood(nested_lines(made, sizes)) == []
  }
}

type Area = Int where 1 <= it <= 20
type SmallSide = Int where 2 <= it <= 5

test "a tray's lines are those of the model" (seed: Int, area: Area, side: SmallSide) {
  var rng = random.new(seed)
  shape = ragged_shape(edit rng, area)
  play = rng.below((side + 1) / 2)
  expect tray_lines(shape, Sizes { square: Mm(side), play: Mm(play) })
    == model_part(shape, [], side, play)
}

test "the pieces' lines are those of the model" (seed: Int, area: Area, side: SmallSide) {
  var rng = random.new(seed)
  made = ragged_cut(edit rng, area)
  expect piece_lines(made, Mm(side)) == model_part(made.puzzle.first, made.pieces, side, none)
}

test "nested lines are those of the model" (seed: Int, area: Area, side: SmallSide) {
  var rng = random.new(seed)
  made = ragged_cut(edit rng, area)
  play = rng.below((side + 1) / 2)
  expect nested_lines(made, Sizes { square: Mm(side), play: Mm(play) })
    == model_part(made.puzzle.first, made.pieces, side, play)
}
