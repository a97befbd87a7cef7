// Where the wood has to be cut, in hundredths of a millimetre. None of this is built: lines.stet is
// proved to cut just there, and only once.
import ./cut { Cut }
import ./lines { Direction, Line }
import ./shape { Place, Shape, Square }
import ./sizes { SideLength, Sizes }

// The wood is made of specks a hundredth wide, and a stretch is the edge between two of them.
pub spec data Stretch { direction: Direction, level: Int, along: Int }

pub spec fn Stretch.before(self) -> Place { place_at(@direction, @along, @level - 1) }
pub spec fn Stretch.after(self) -> Place { place_at(@direction, @along, @level) }

pub spec fn place_at(direction: Direction, along: Int, level: Int) -> Place {
  if direction == :across { Place { x: along, y: level } } else { Place { x: level, y: along } }
}

// How often the laser goes over it.
pub spec fn passes(lines: [Line], stretch: Stretch) -> Int {
  lines.count(line => runs_over(line, stretch))
}

pub spec fn runs_over(line: Line, stretch: Stretch) -> Bool {
  line.direction == stretch.direction
    and line.level.units == stretch.level
    and line.from.units <= stretch.along < line.to.units
}

// A line that ran backward would be cut without being counted.
pub spec fn run_forward(lines: [Line]) -> Bool {
  every line in lines { line.from < line.to }
}

// The edge of each piece is cut once, and nothing else is cut.
pub spec fn cut_out_pieces(lines: [Line], cut: Cut, side: SideLength) -> Bool {
  run_forward(lines) and every stretch: Stretch {
    passes(lines, stretch)
      == Int(any piece in cut.pieces { borders(piece.squares, side.units, 0, stretch) })
  }
}

// The edges of the opening and of the rectangle are cut once, and nothing else is cut.
pub spec fn cut_out_tray(lines: [Line], shape: Shape, sizes: Sizes) -> Bool {
  side = sizes.square.units
  run_forward(lines) and every stretch: Stretch {
    passes(lines, stretch) == Int(
      borders(shape.squares, side, sizes.play.units, stretch) or borders_tray(shape, side, stretch)
    )
  }
}

// All that's cut for the pieces or for the first tray is cut once, and nothing else is cut.
pub spec fn cut_out_nest(lines: [Line], cut: Cut, sizes: Sizes) -> Bool {
  (shape, side) = (cut.puzzle.first, sizes.square.units)
  run_forward(lines) and every stretch: Stretch {
    passes(lines, stretch) == Int(
      (any piece in cut.pieces { borders(piece.squares, side, 0, stretch) })
        or borders(shape.squares, side, sizes.play.units, stretch)
        or borders_tray(shape, side, stretch)
    )
  }
}

// No line runs through a piece, or through the wood that's left of the first tray.
pub spec fn spare_pieces_and_tray(lines: [Line], cut: Cut, sizes: Sizes) -> Bool {
  (shape, side) = (cut.puzzle.first, sizes.square.units)
  every stretch: Stretch {
    if (any piece in cut.pieces { is_inside(piece.squares, side, stretch) })
        or (is_tray_wood(shape, sizes, stretch.before())
          and is_tray_wood(shape, sizes, stretch.after())) {
      passes(lines, stretch) == 0
    }
  }
}

pub spec fn is_inside(squares: [Square], side: Int, stretch: Stretch) -> Bool {
  cover(squares, side, 0, stretch.before()) and cover(squares, side, 0, stretch.after())
}

// That includes its loose bits.
pub spec fn is_tray_wood(shape: Shape, sizes: Sizes, speck: Place) -> Bool {
  side = sizes.square.units
  is_in_tray(shape, side, speck) and not cover(shape.squares, side, sizes.play.units, speck)
}

pub spec fn borders(squares: [Square], side: Int, play: Int, stretch: Stretch) -> Bool {
  cover(squares, side, play, stretch.before()) != cover(squares, side, play, stretch.after())
}

// One of the squares lies over the speck, once it has grown by the play on all four sides.
pub spec fn cover(squares: [Square], side: Int, play: Int, speck: Place) -> Bool {
  any square in squares {
    side * square.x - play <= speck.x < side * (square.x + 1) + play
      and side * square.y - play <= speck.y < side * (square.y + 1) + play
  }
}

pub spec fn borders_tray(shape: Shape, side: Int, stretch: Stretch) -> Bool {
  is_in_tray(shape, side, stretch.before()) != is_in_tray(shape, side, stretch.after())
}

pub spec fn is_in_tray(shape: Shape, side: Int, speck: Place) -> Bool {
  -side <= speck.x < side * (shape.width + 1) and -side <= speck.y < side * (shape.height + 1)
}

pub proof fn pieces_are_in_the_box(cut: Cut, side: Int) {
  require side > 0
  claim every piece in cut.pieces {
    every speck: Place {
      if cover(piece.squares, side, 0, speck) { 0 <= speck.x < side * cut.puzzle.first.width }
    }
  }

  prove every piece in cut.pieces {
    every square in piece.squares { cut.puzzle.first.squares.has(square) }
  }
}
