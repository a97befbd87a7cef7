part of lines

// The row or column of squares that a speck is in.
spec fn index(at: Int, side: Int) -> Int {
  opaque

  if side > 0 { at.floor_div(side) } else { 0 }
}

spec fn has_cell(squares: [Square], direction: Direction, along: Int, level: Int) -> Bool {
  places(squares).has(place_at(direction, along, level))
}

// A speck can only be covered from two rows and two columns.
proof fn covered_from(
  squares: [Square],
  side: Int,
  play: Int,
  direction: Direction,
  along: Int,
  level: Int,
) {
  require 0 <= 2 * play < side

  spec left = index(along - play, side)
  spec right = index(along + play, side)
  spec top = index(level - play, side)
  spec bottom = index(level + play, side)
  claim left <= right <= left + 1 and top <= bottom <= top + 1
  claim cover(squares, side, play, place_at(direction, along, level))
    == (has_cell(squares, direction, left, top)
      or has_cell(squares, direction, right, top)
      or has_cell(squares, direction, left, bottom)
      or has_cell(squares, direction, right, bottom))

  prove every at: Int {
    (side * at - play <= along < side * (at + 1) + play) == (left <= at <= right)
  } by {
    reaches(along, side, play, at)
  }

  prove every at: Int {
    (side * at - play <= level < side * (at + 1) + play) == (top <= at <= bottom)
  } by {
    reaches(level, side, play, at)
  }

  reaches(along, side, play, 0)
  reaches(level, side, play, 0)
}

// The grown squares that reach a speck are those from `low` to `high`.
proof fn reaches(at: Int, side: Int, play: Int, other: Int) {
  require 0 <= 2 * play < side

  spec low = index(at - play, side)
  spec high = index(at + play, side)
  claim low <= high <= low + 1
  claim (side * other - play <= at) == (other <= high)
  claim (at < side * (other + 1) + play) == (low <= other)
  claim (at < side * other + play) == (low < other)
  claim (side * (other + 1) - play <= at) == (other < high)
}

// A stretch of the outline is cut for just one cell: the first that covers the speck inside it.
spec fn maker(squares: [Square], side: Int, play: Int, stretch: Stretch) -> Place {
  level = if cover(squares, side, play, stretch.after()) {
    index(stretch.level + play, side)
  } else {
    index(stretch.level - 1 - play, side)
  }

  left = index(stretch.along - play, side)
  along = if has_cell(squares, stretch.direction, left, level) {
    left
  } else {
    index(stretch.along + play, side)
  }

  place_at(stretch.direction, along, level)
}

spec fn Cell.is_at(self, direction: Direction, place: Place) -> Bool {
  @direction == direction and place_at(direction, @along, @level) == place
}

// The stretch is on the line that `bare_side` gives.
spec fn is_on_side(
  squares: [Square],
  side: Int,
  play: Int,
  cell: Cell,
  outward: Int,
  stretch: Stretch,
) -> Bool {
  (direction, along, level) = (cell.direction, cell.along, cell.level)
  starts_late = has_cell(squares, direction, along - 1, level + outward)
    or has_cell(squares, direction, along - 1, level)
  ends_early = has_cell(squares, direction, along + 1, level + outward)
  stretch.direction == direction
    and not has_cell(squares, direction, along, level + outward)
    and stretch.level == (if outward < 0 { side * level - play } else { side * (level + 1) + play })
    and stretch.along >= side * along + (if starts_late { play } else { -play })
    and stretch.along < side * (along + 1) + (if ends_early { -play } else { play })
}

proof fn sides_are_made_once(squares: [Square], side: Int, play: Int, cell: Cell) {
  require 0 <= 2 * play < side, has_cell(squares, cell.direction, cell.along, cell.level)
  claim every stretch: Stretch {
    Int(is_on_side(squares, side, play, cell, -1, stretch))
        + Int(is_on_side(squares, side, play, cell, 1, stretch))
      == Int(
        borders(squares, side, play, stretch)
          and cell.is_at(stretch.direction, maker(squares, side, play, stretch))
      )
  } by {
    covered_from(squares, side, play, stretch.direction, stretch.along, stretch.level)
    covered_from(squares, side, play, stretch.direction, stretch.along, stretch.level - 1)
    reaches(stretch.along, side, play, cell.along)
    reaches(stretch.level, side, play, cell.level)
    reaches(stretch.level - 1, side, play, cell.level)
    one_step(stretch.level, side, play)
  }
}

// From one speck to the next, at most one row comes into reach or goes out of it.
proof fn one_step(at: Int, side: Int, play: Int) {
  require 0 <= 2 * play < side

  spec low = index(at - 1 - play, side)
  spec high = index(at + play, side)
  claim low <= index(at - play, side) <= high <= low + 1
  claim low <= index(at - 1 + play, side) <= high
}

proof fn borders_have_a_maker(squares: [Square], side: Int, play: Int) {
  require 0 <= 2 * play < side
  claim every stretch: Stretch {
    if borders(squares, side, play, stretch) {
      places(squares).has(maker(squares, side, play, stretch))
    }
  } by {
    covered_from(squares, side, play, stretch.direction, stretch.along, stretch.level)
    covered_from(squares, side, play, stretch.direction, stretch.along, stretch.level - 1)
    one_step(stretch.level, side, play)
  }
}

spec fn count_at(cells: [Cell], direction: Direction, place: Place) -> Int {
  cells.count(cell => cell.is_at(direction, place))
}

spec fn square_under(speck: Place, side: Int) -> Place {
  Place { x: index(speck.x, side), y: index(speck.y, side) }
}

spec fn are_parted(cut: Cut, a: Place, b: Place) -> Bool {
  any piece in cut.pieces { places(piece.squares).has(a) != places(piece.squares).has(b) }
}

spec fn is_on_seam(cut: Cut, side: Int, stretch: Stretch) -> Bool {
  (a, b) = (square_under(stretch.before(), side), square_under(stretch.after(), side))
  whole = places(cut.puzzle.first.squares)
  whole.has(a) and whole.has(b) and are_parted(cut, a, b)
}

// A piece's edge is on a seam or on the silhouette's edge, and never on both.
proof fn seams_and_outline(cut: Cut, side: Int) {
  require side > 0
  claim every stretch: Stretch {
    Int(is_on_seam(cut, side, stretch)) + Int(borders(cut.puzzle.first.squares, side, 0, stretch))
      == Int(any piece in cut.pieces { borders(piece.squares, side, 0, stretch) })
  } by {
    prove every piece in cut.pieces {
      borders(piece.squares, side, 0, stretch)
        == (places(piece.squares).has(square_under(stretch.before(), side))
          != places(piece.squares).has(square_under(stretch.after(), side)))
    } by {
      // With no play, each of the two specks goes with the square that it lies in.
      covered_with_no_play(piece.squares, side, stretch.before())
      covered_with_no_play(piece.squares, side, stretch.after())
    }

    in_some_piece(cut, square_under(stretch.before(), side))
    in_some_piece(cut, square_under(stretch.after(), side))
  }
}

proof fn covered_with_no_play(squares: [Square], side: Int, speck: Place) {
  require side > 0
  claim cover(squares, side, 0, speck) == places(squares).has(square_under(speck, side))

  covered_from(squares, side, 0, :across, speck.x, speck.y)
}

proof fn in_some_piece(cut: Cut, at: Place) {
  claim places(cut.puzzle.first.squares).has(at)
    == any piece in cut.pieces { places(piece.squares).has(at) }
}

// The pieces' edges are in the opening, and are only on its edge if there's no play.
proof fn pieces_in_the_opening(cut: Cut, side: Int, play: Int) {
  require 0 <= 2 * play < side

  spec shape = cut.puzzle.first
  claim every stretch: Stretch {
    is_on_piece = any piece in cut.pieces { borders(piece.squares, side, 0, stretch) }
    is_in_piece = any piece in cut.pieces { is_inside(piece.squares, side, stretch) }
    is_on_rim = borders(shape.squares, side, play, stretch)
    is_in_opening = cover(shape.squares, side, play, stretch.before())
      or cover(shape.squares, side, play, stretch.after())
    (if is_on_piece or is_in_piece { is_in_opening })
      and (if is_in_opening { not borders_tray(shape, side, stretch) })
      and (if is_in_piece { not is_on_piece and not is_on_rim })
      and (if is_on_rim { is_on_piece == (play == 0) })
  } by {
    in_one_piece(cut, side, stretch.before())
    in_one_piece(cut, side, stretch.after())
    grown_squares_reach_across(shape, side, play, stretch)
  }
}

// A speck of the silhouette is in just one piece, and any other is in none.
proof fn in_one_piece(cut: Cut, side: Int, speck: Place) {
  require side > 0
  claim cut.pieces.count(piece => cover(piece.squares, side, 0, speck))
    == Int(cover(cut.puzzle.first.squares, side, 0, speck))

  spec at = square_under(speck, side)
  prove every piece in cut.pieces {
    cover(piece.squares, side, 0, speck) == places(piece.squares).has(at)
  }

  covered_with_no_play(cut.puzzle.first.squares, side, speck)
  prove cut.pieces.count(piece => places(piece.squares).has(at))
    <= layers(cut.pieces.map(piece => places(piece.squares)), at)
}

// Any play reaches across the silhouette's edge, but none reaches the edge of the tray.
proof fn grown_squares_reach_across(shape: Shape, side: Int, play: Int, stretch: Stretch) {
  require 0 <= 2 * play < side

  spec a = stretch.before()
  spec b = stretch.after()
  claim if play > 0 and (cover(shape.squares, side, 0, a) or cover(shape.squares, side, 0, b)) {
    cover(shape.squares, side, play, a) and cover(shape.squares, side, play, b)
  }

  claim if cover(shape.squares, side, play, a) or cover(shape.squares, side, play, b) {
    is_in_tray(shape, side, a) and is_in_tray(shape, side, b)
  }
}
