// The ways to carry a piece from one place on the grid to another.
import ./shape { Place, Shape, Square, is_slid, places, slid_has_the_same }

pub type QuarterTurns = Int where 0 <= it < 4

// A piece is first flipped from left to right, and then turned clockwise.
pub data Orientation { is_flipped: Bool, turns: QuarterTurns }

// Orients a piece about the grid's corner, and then shifts it.
pub data Move { orientation: Orientation, right: Int, down: Int }

// Lists the orientations that the material allows, with the unflipped ones first.
pub fn orientations(is_one_sided: Bool) -> List<Orientation> {
  claim every way: Orientation { result.has(way) == not (is_one_sided and way.is_flipped) }

  claim result.size == if is_one_sided { 4 } else { 8 }
  claim every at, way in result { way.rank() == at }

  List.filled_by(if is_one_sided { 4 } else { 8 }, i => Orientation {
    is_flipped: i >= 4,
    turns: i % 4,
  })
}

// An orientation's place in that list.
pub fn Orientation.rank(self) -> Int { 4 * Int(@is_flipped) + @turns }

// The same as `apply`, for claims.
pub spec fn Orientation.carry(self, at: Place) -> Place {
  x = if @is_flipped { -at.x } else { at.x }
  match @turns {
    0 => Place { x, y: at.y }
    1 => Place { x: -at.y, y: x }
    2 => Place { x: -x, y: -at.y }
    else => Place { x: at.y, y: -x }
  }
}

pub spec fn Move.carry(self, at: Place) -> Place {
  turned = @orientation.carry(at)
  Place { x: turned.x + @right, y: turned.y + @down }
}

// A move for claims, whose shift has no limit.
pub spec data Motion { way: Orientation, shift: Place }

pub spec fn Move.motion(self) -> Motion {
  claim every at: Place { result.carry(at) == @carry(at) }

  Motion { way: @orientation, shift: Place { x: @right, y: @down } }
}

pub spec fn Motion.carry(self, at: Place) -> Place {
  opaque

  turned = @way.carry(at)
  Place { x: turned.x + @shift.x, y: turned.y + @shift.y }
}

pub spec fn Motion.carry_all(self, piece: [Place]) -> [Place] {
  claim every at: Place { result.has(at) == piece.has(@inverse().carry(at)) }

  piece.map(at => @carry(at))
}

pub spec fn Motion.inverse(self) -> Motion {
  opaque

  claim every at: Place { result.carry(@carry(at)) == at }
  claim every at: Place { @carry(result.carry(at)) == at }
  claim result.way == @way.inverse()

  back = @way.inverse()
  Motion { way: back, shift: back.carry(Place { x: -@shift.x, y: -@shift.y }) }
}

// Makes this motion, and then another.
pub spec fn Motion.then(self, next: Motion) -> Motion {
  opaque

  claim every at: Place { result.carry(at) == next.carry(@carry(at)) }
  claim result.way == @way.then(next.way)

  Motion { way: @way.then(next.way), shift: next.carry(@shift) }
}

pub spec fn Orientation.then(self, next: Orientation) -> Orientation {
  turns = if next.is_flipped { 4 - @turns } else { @turns }
  Orientation { is_flipped: @is_flipped != next.is_flipped, turns: (turns + next.turns) % 4 }
}

// Does it lay one set of places just on another?
pub spec fn Motion.lays(self, from: [Place], onto: [Place]) -> Bool {
  opaque

  every at: Place { onto.has(@carry(at)) == from.has(at) }
}

pub fn Orientation.apply(self, square: Square) -> Square {
  claim result.place() == @carry(square.place())

  x = if @is_flipped { -square.x } else { square.x }
  y = square.y
  match @turns {
    0 => Square { x, y }
    1 => Square { x: -y, y: x }
    2 => Square { x: -x, y: -y }
    else => Square { x: y, y: -x }
  }
}

pub fn Orientation.shape_of(self, squares: [Square]) -> Shape {
  claim any motion: Motion {
    motion.way == self and motion.lays(places(squares), places(result.squares))
  }

  turned = squares.map(square => @apply(square))
  slid = Shape.of(turned)
  prove every margin: Square {
    if is_slid(turned, margin, slid.squares) {
      Motion { way: self, shift: Place { x: -margin.x, y: -margin.y } }.lays(
        places(squares),
        places(slid.squares),
      )
    }
  } by {
    motion = Motion { way: self, shift: Place { x: -margin.x, y: -margin.y } }
    prove every at: Place {
      places(slid.squares).has(motion.carry(at)) == places(squares).has(at)
    } by {
      slid_has_the_same(turned, margin, slid.squares, @carry(at))
    }
  }

  slid
}

// Finds a move that lays one set of squares on another. It flips or turns them only if it must.
pub fn simplest_move(from: [Square], to: [Square]) -> Move? {
  claim every motion: Motion {
    if motion.lays(places(from), places(to)) {
      result is some(move) and (motion.way.is_flipped or not move.orientation.is_flipped)
    }
  }

  for way in orientations(false) {
    if way.move_onto(from, to) is some(move) { return move }
  }

  none
}

// Only one shift can work: the one that brings together the first squares in reading order.
fn Orientation.move_onto(self, from: [Square], to: [Square]) -> Move? {
  claim if result is some(move) { move.orientation == self }
  claim every motion: Motion {
    if motion.way == self and motion.lays(places(from), places(to)) { result is not none }
  }

  start = first_of(from.map(square => @apply(square)))
  end = first_of(to)
  move = Move { orientation: self, right: end.x - start.x, down: end.y - start.y }
  moved = from.map(square => move.apply(square))
  prove every motion: Motion {
    if motion.way == self and motion.lays(places(from), places(to)) {
      (every square in moved { to.has(square) }) and (every square in to { moved.has(square) })
    }
  } by {
    first_goes_to_first(motion, from, to, start, end)
    prove motion == move.motion()
    prove every square in moved { to.has(square) } by { prove places(to).has(square.place()) }
    prove every square in to { moved.has(square) } by {
      prove places(from).has(motion.inverse().carry(square.place()))
    }
  }

  if Set.of(moved) == Set.of(to) { move } else { none }
}

fn first_of(squares: [Square]) -> Square {
  claim is_first(result.place(), places(squares))

  squares.min_by(square => (square.y, square.x)) else panic("a piece has a square")
}

spec fn is_first(first: Place, among: [Place]) -> Bool {
  among.has(first) and every at in among { first.y < at.y or (first.y == at.y and first.x <= at.x) }
}

proof fn first_goes_to_first(
  motion: Motion,
  from: [Square],
  to: [Square],
  start: Square,
  end: Square,
) {
  spec turned = places(from).map(at => motion.way.carry(at))

  require motion.lays(places(from), places(to))
  require is_first(start.place(), turned), is_first(end.place(), places(to))

  claim motion.shift == Place { x: end.x - start.x, y: end.y - start.y }

  source = places(from).first_where(at => motion.way.carry(at) == start.place()) else start.place()
  prove places(to).has(motion.carry(source))
  back = motion.inverse().carry(end.place())
  prove places(from).has(back)
}

// Returns the orientation that puts a piece back. Every flipped one is its own inverse.
pub fn Orientation.inverse(self) -> Orientation {
  claim every at: Place {
    result.carry(@carry(at)) == at and @carry(result.carry(at)) == at
  }

  if @is_flipped { self } else { Orientation { is_flipped: false, turns: (4 - @turns) % 4 } }
}

pub fn Move.apply(self, square: Square) -> Square {
  claim result.place() == @carry(square.place())

  turned = @orientation.apply(square)
  Square { x: turned.x + @right, y: turned.y + @down }
}

// A move neither stretches a piece nor tears it, so a piece that's joined up stays that way.
pub proof fn moves_are_rigid(move: Move, a: Square, b: Square) {
  claim squared_distance(move.apply(a), move.apply(b)) == squared_distance(a, b)
}

// Unless it says that it flips, a move never makes a mirror image: corners that went clockwise
// still do.
pub proof fn only_flips_mirror(move: Move, a: Square, b: Square, c: Square) {
  claim winding(move.apply(a), move.apply(b), move.apply(c))
    == if move.orientation.is_flipped { -winding(a, b, c) } else { winding(a, b, c) }
}

spec fn squared_distance(a: Square, b: Square) -> Int {
  (a.x - b.x) * (a.x - b.x) + (a.y - b.y) * (a.y - b.y)
}

// Twice a triangle's area, which is negative if its corners go counterclockwise.
spec fn winding(a: Square, b: Square, c: Square) -> Int {
  (b.x - a.x) * (c.y - a.y) - (b.y - a.y) * (c.x - a.x)
}
